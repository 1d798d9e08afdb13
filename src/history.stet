// Decides where a found file's rescue begins, given what the watcher has done with it before.
import ./config { ByteCount }
import ./held { Extent, Held }
import ./rescue { Progress, Rescue }
import ./state { Episode, StateFolder }

// The rotations that are over, of every log: those in the report, and those that have left it.
pub data History { listed: List<Episode>, unlisted: List<Episode> }

// Keeps a rotation that has left the report, if finding its file could repeat some of its lines.
// Only the latest is needed for each inode.
pub fn remember(edit unlisted: List<Episode>, take episode: Episode) {
  // A file that was still held, or was lost, may have had a batch that was never counted.
  may_have_lines =
    episode.progress.written > 0 or episode.ended_at is none or episode.standing is :lost
  if episode.rescue_name is none or not may_have_lines { return }
  if edit unlisted.first_where(other => other.file.has_inode_of(episode.file)) is some(other) {
    if episode.retired_at >= other.retired_at { other = episode }
  } else {
    unlisted.push(episode)
  }
}

pub data Beginning { rescue: Rescue, rescue_name: Text, passed_over: Size }

// `new_name` is for a file that has no rescue file yet.
pub fn History.begin_rescue(
  self,
  file: Held,
  backlog: ByteCount?,
  new_name: Str,
  folder: StateFolder,
) -> Beginning {
  // It never begins before where the latest rescue of that file stopped, unless the file has lost
  // those bytes. If the report lists the file, nothing after that is passed over.
  claim if succeeds {
    any Held.extent returned extent {
      (every episode in @listed {
        if may_be_about(episode, file, extent) { result.passed_over == 0 }
      })
        and every episode in @listed + @unlisted {
          if may_be_about(episode, file, extent) {
            any latest in @listed + @unlisted {
              may_be_about(latest, file, extent)
                and latest.retired_at >= episode.retired_at
                and goes_on_from(latest, extent, result)
            }
          }
        }
    }
  }

  // Any other file is rescued from its first line, unless there's a limit.
  claim if succeeds and backlog is none { result.passed_over == 0 }
  claim if succeeds {
    any Held.extent returned extent {
      if not any episode in @listed + @unlisted { may_be_about(episode, file, extent) } {
        result.rescue.progress.offset == result.passed_over
      }
    }
  }

  extent = file.extent()
  listed = @listed.filter(episode => may_be_about(episode, file, extent))
  episodes = listed + @unlisted.filter(episode => may_be_about(episode, file, extent))
  earlier = episodes.max_by(episode => episode.retired_at)
  rescue_name: Text = earlier?.rescue_name else new_name
  var rescue = go_on(earlier, file, extent, folder.rescue_file(rescue_name))
  passed_over = if listed.is_empty() and backlog is some(limit) {
    rescue.pass_over(file, limit)
  } else {
    0
  }

  Beginning { rescue, rescue_name, passed_over }
}

spec fn goes_on_from(episode: Episode, extent: Extent, beginning: Beginning) -> Bool {
  if episode.rescue_name is some(name) {
    stopped_at = min(episode.progress.offset, extent.kept_from(episode.progress.extent))
    beginning.rescue_name == name
      and beginning.rescue.progress.written == episode.progress.written
      and beginning.rescue.progress.offset == stopped_at + beginning.passed_over
  }
}

// The device isn't compared, since a reboot can renumber it. Without a time of creation, a newer
// file may have the same inode, so some of the old bytes have to be there. A file that has been cut
// short or has gained a hole passes, since taking it for a new one would rescue its lines twice.
fn may_be_about(episode: Episode, file: Held, extent: Extent) -> Bool {
  episode.file.inode == file.identity.inode
    and episode.file.created == file.identity.created
    and (file.identity.created is not none or extent.kept_from(episode.progress.extent) > 0)
}

// An earlier rescue goes on in its own file, since a crash may have left lines there that it hadn't
// counted. The next batch cuts those off.
fn go_on(earlier: read Episode?, file: Held, extent: Extent, target: Path) -> Rescue {
  episode = earlier else return Rescue.resume(Progress { extent, offset: 0 }, target)

  // This one was lost track of while it had the log's name.
  if episode.rescue_name is none { return Rescue.begin(file, episode.progress.extent, target) }

  var rescue = Rescue.resume(Progress { ..episode.progress, lines: 0 }, target)
  rescue.follow(extent)
  rescue
}
