// Finds a service's processes: the one that its pid file names, and that one's descendants.
import file_details
import unix { Machine }
import ./census { Census }
import ./held { Identity }

pub type Pid = Int where 1 < it <= i32.max_value()

// What a service's pid file says. One that can't be read counts as that of a service that's gone.
pub type MainProcess = no_pid_file | unreadable(reason: Text) | named(pid: Pid)

pub fn MainProcess.read(pid_file: Path?) -> MainProcess {
  claim if pid_file is not none { read_pid called }
  claim if read_pid never called or read_pid failed { result is not :named(_) }
  claim after read_pid(_) returned pid { result == :named(pid) }

  pid = read_pid(pid_file else return :no_pid_file) catch e { return :unreadable(e.reason) }
  :named(pid)
}

type Unreadable { reason: Text }

fn read_pid(pid_file: Path) -> Pid {
  // Opening it as a regular file keeps a named pipe from blocking the watcher.
  contents = file_details.open_regular_file(pid_file).read_all(4096) catch e {
    fail Unreadable { reason: "{e.unquoted()}" }
  }

  (first_line, _) = contents.cut('\n')
  if first_line.trim().to_int() is some(number) and Pid.of(number) is some(pid) { return pid }
  fail Unreadable { reason: "{pid_file.display()} doesn't hold a service's pid" }
}

pub fn MainProcess.pid(self) -> Int? {
  claim if self is :named(pid) { result == pid } else { result is none }

  if self is :named(pid) { pid } else { none }
}

pub fn MainProcess.has_ended(self) -> Bool {
  match self {
    :no_pid_file => false
    :unreadable(_) => true
    :named(pid) => Machine.process(pid) is :failed(:missing)
  }
}

// Whether the service may have files open that the census can't show, so that not seeing it on a
// file says nothing.
pub fn MainProcess.is_out_of_sight(self, census: Census) -> Bool {
  match self {
    :no_pid_file => true
    :unreadable(_) => false
    :named(pid) => census.may_have_missed(pid)
  }
}

// Returns those of the files that the service is seen to have open for writing.
pub fn MainProcess.files_in_use(self, files: [Identity], census: Census) -> List<Identity> {
  claim if self is :named(pid) {
    are_written_by(result, pid, files, census)
  } else {
    result.is_empty()
  }

  pid = @pid() else return []
  files.filter(file => is_writing(pid, file, census))
}

// Whether the census shows the process or a descendant writing the file.
pub spec fn is_seen_writing(pid: Int, file: Identity, census: Census) -> Bool {
  any lineage(writer) returned pids { census.shows_writer(writer, file) and pids.has(pid) }
}

// Whether each of the file's writers has been traced, and is someone else.
spec fn is_ruled_out(pid: Int, file: Identity, census: Census) -> Bool {
  every writer in census.pids_of(file) {
    any lineage(traced) returned pids { traced == writer and not pids.has(pid) }
  }
}

pub spec fn are_written_by(found: [Identity], pid: Int, files: [Identity], census: Census) -> Bool {
  (every file in found { files.has(file) and is_seen_writing(pid, file, census) })
    and every file in files { found.has(file) or is_ruled_out(pid, file, census) }
}

// A descendant counts, since a server's main process often passes a signal on to its workers.
pub fn is_writing(pid: Int, file: Identity, census: Census) -> Bool {
  claim if result { is_seen_writing(pid, file, census) } else { is_ruled_out(pid, file, census) }

  census.pids_of(file).any(writer => lineage(writer).has(pid))
}

// Returns the process and its ancestors.
fn lineage(pid: Int) -> Set<Int> {
  claim if pid > 0 { result.has(pid) }
  claim every other in result { other == pid or is_parent_of_one(other, result) }

  var pids = Set<Int>(), current = pid
  while current > 0 and pids.add(current) {
    invariant current == pid or (pids.has(pid) and is_parent_of_one(current, pids))

    :ok(process) = Machine.process(current) else break
    current = process.parent
  }

  pids
}

spec fn is_parent_of_one(pid: Int, children: Set<Int>) -> Bool {
  any Machine.process(child) returned :ok(process) { children.has(child) and process.parent == pid }
}
