// Finds out from /proc which processes have a file open for writing.
import file_details
import io
import system
import unix { Machine }
import ./held { Identity }

pub data Writer {
  pid: Int,
  file: Identity,
  // The file can be opened by this path even after it has been deleted.
  descriptor: Path,
  // The folder of the process or its thread in /proc, and the descriptor's number.
  folder: Path,
  number: Int,
}

// Returns the file's size, if it's deleted and the descriptor still leads to it. /proc also says
// "(deleted)" of a file that has another hard link, or those words in its name, so it's the count
// of links that decides.
pub fn Writer.deleted_size(self) -> Int? {
  details = try file_details.metadata(@descriptor, follow: true)
  if details.links == 0 and Identity.unopened(details) == @file { details.size } else { none }
}

pub type Census {
  pub readonly writers: List<Writer> = [],
  // Whether it covers every deleted file, besides those that were asked for.
  has_deleted: Bool,
  // The processes whose descriptors were all looked at.
  inspected: Set<Int> = Set(),
  // False if some process couldn't be inspected, so that a file may have other writers.
  pub readonly is_complete: Bool,
  // False if /proc isn't mounted, or can't be listed.
  pub readonly shows_processes: Bool = false,
}

pub fn Census.of(files: [Identity], with_deleted: Bool = false) -> Census {
  var census = Census { has_deleted: with_deleted, is_complete: false }
  names = io.list_names("/proc") catch _ { return census }

  // Where /proc hides other users' processes, it hides init too.
  census.is_complete = names.has("1")
  for pid in names.filter_map(name => name.to_int()) {
    census.shows_processes = true
    census.inspected.add(pid)
    census.inspect_process(pid, files) catch e { census.note_failure(pid, e) }
  }

  census
}

// Looks again at the descriptors that were writing these files, and at no others. The result only
// has those that are seen to be writing one still.
pub fn Census.recheck(self, files: [Identity]) -> Census {
  claim every writer in result.writers { is_seen_on_one_of(writer, files) }

  var fresh = Census { has_deleted: false, is_complete: false }
  for writer in @writers.filter(writer => files.has(writer.file)) {
    fresh.inspect_descriptor(writer.pid, writer.folder, writer.number, files) catch e {
      fresh.note_failure(writer.pid, e)
    }
  }

  fresh
}

spec fn is_seen_on_one_of(writer: Writer, files: [Identity]) -> Bool {
  files.has(writer.file) and any io.stat(path) returned some(stat) {
    identical(path, writer.descriptor) and writer.file.is_of(stat)
  }
}

pub fn Census.writers_of(self, file: Identity) -> List<Writer> {
  @writers.filter(writer => writer.file == file)
}

pub spec fn Census.shows_writer(self, pid: Int, file: Identity) -> Bool {
  any writer in @writers { writer.pid == pid and writer.file == file }
}

pub fn Census.pids_of(self, file: Identity) -> List<Int> {
  claim every pid: Int { result.has(pid) == @shows_writer(pid, file) }

  Set.of(@writers_of(file).map(writer => writer.pid)).keys().sorted()
}

// Whether the process may have files open that the census didn't see. One that has ended has none,
// though it can be off limits until its parent collects it.
pub fn Census.may_have_missed(self, pid: Int) -> Bool {
  pid > 0 and not @inspected.has(pid) and Machine.process(pid) is not :failed(:missing)
}

// A process or a descriptor that has gone meanwhile hides nothing.
fn Census.note_failure(edit self, pid: Int, failure: io.Error) {
  if failure.reason is :missing { return }
  @is_complete = false
  _ = @inspected.swap_remove(pid)
}

fn Census.inspect_process(edit self, pid: Int, files: [Identity]) {
  if @inspect_thread(pid, "/proc/{pid}", files) { return }

  // Once the main thread has ended, only the others list the descriptors that they share.
  for thread in numbers_in("/proc/{pid}/task").filter(thread => thread != pid) {
    if @inspect_thread(pid, "/proc/{pid}/task/{thread}", files) { return }
  }
}

// Returns false if the thread has no descriptors.
fn Census.inspect_thread(edit self, pid: Int, folder: Path, files: [Identity]) -> Bool {
  numbers = numbers_in("{folder}/fd") catch io.Error { reason: :missing, .. } { return false }
  for number in numbers {
    @inspect_descriptor(pid, folder, number, files) catch e { @note_failure(pid, e) }
  }

  not numbers.is_empty()
}

fn numbers_in(folder: Path) -> List<Int> { io.list_names(folder).filter_map(name => name.to_int()) }

fn Census.inspect_descriptor(edit self, pid: Int, folder: Path, number: Int, files: [Identity]) {
  claim @has_deleted == old @has_deleted
  claim if not @has_deleted {
    identical(@writers, old @writers)
      or (@writers.last() is some(writer)
        and identical(@writers, old @writers + [writer])
        and is_seen_on_one_of(writer, files))
  }

  // This is a link that leads out of /proc, which an ordinary Path wouldn't follow.
  descriptor = system.any_path("{folder.display()}/fd/{number}")
  found = io.stat(descriptor) catch e {
    // Even root can't look at a file on another user's FUSE mount, but its number can rule it out.
    inode = descriptor_field(folder, number, "ino:", 10) else fail e
    if files.any(file => file.inode == inode) { fail e }
    return
  }

  stat = found else return
  file =
    files.first_where(file => file.is_of(stat)) else @deleted_file(descriptor, stat) else return
  flags = descriptor_field(folder, number, "flags:", 8) else fail io.error(descriptor, :invalid)
  if (flags & access_mode_mask) != read_only {
    @writers.push(Writer { pid, file, descriptor, folder, number })
  }
}

fn Census.deleted_file(self, descriptor: Path, stat: io.Stat) -> Identity? {
  if not (@has_deleted and stat.kind is :file) { return none }
  details = try file_details.metadata(descriptor, follow: true)
  if details.links == 0 { Identity.unopened(details) } else { none }
}

const access_mode_mask = 0o3
const read_only = 0

fn descriptor_field(folder: Path, number: Int, label: Str, radix: Int) -> Int? {
  require 2 <= radix <= 36

  info = io.read_text("{folder}/fdinfo/{number}")
  line = try info.lines().first_where(line => line.starts_with(label))
  Int.of(try line.trim_prefix(label).trim().parse_digits(radix))
}
