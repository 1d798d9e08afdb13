// A file that has lost its log's name, and that the watcher still holds.
import io
import time
import ./events
import ./held { Extent, Held, Identity }
import ./rescue { Rescue }
import ./state { Episode, StateFolder }

// A longer backlog takes several rounds, so that it doesn't hold up the other logs.
const batch_size = 16 << 20

pub type Retired {
  pub readonly held: Held,
  rescue: Rescue,
  // Its progress is filled in by `record`.
  episode: Episode,
  // Names the service and the log, in messages.
  subject: Text,
  was_readable: Bool = true,
}

// Returns a name that sorts by time, and that no other retired file gets.
pub fn rescue_name(service: Str, log: Path, file: Identity) -> Text {
  (_, log_name) = log.display().cut_last('/')
  stamp = time.format_ms(Clock.now()).replace("-", "").replace(":", "")
  "{service.first_bytes(100)}.{(log_name else "").first_bytes(100)}.{stamp}.{file.inode}"
}

pub fn Retired.new(
  take file: Held,
  take rescue: Rescue,
  rescue_name: Str,
  subject: Str,
) -> Retired {
  episode = Episode {
    file: file.identity,
    retired_at: Clock.now(),
    rescue_name,
    progress: rescue.progress,
  }

  Retired { held: file, rescue, episode, subject }
}

pub fn Retired.record(self) -> Episode { Episode { ..@episode, progress: @rescue.progress } }
pub fn Retired.note_saved(edit self) { @rescue.note_saved() }
pub fn Retired.has_backlog(self) -> Bool { not @rescue.is_caught_up() and @episode.problem is none }

pub fn Retired.look(edit self) {
  @was_readable = false
  extent = @held.extent() catch e { return @note_problem("can't read the old file: {e}") }
  @was_readable = true
  @rescue.follow(extent)
}

pub fn Retired.rescue_lines(edit self, folder: StateFolder) {
  if not @was_readable { return }
  if not @rescue.is_caught_up() {
    {
      if not io.exists(folder.rescue_folder()) { io.make_folders(folder.rescue_folder()) }
      @rescue.advance(@held, batch_size)
    } catch e {
      return @note_problem("can't rescue lines: {e}")
    }
  }

  @note_problem(none)
}

fn Retired.note_problem(edit self, take problem: Text?) {
  events.note_problem(edit @episode.problem, @subject, problem)
}
