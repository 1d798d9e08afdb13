// Finds a service's processes, and carries out one remedy. No other module signals a service or
// runs a program from the config.
import exec
import file_details
import io
import unix { Machine, ProcessControl }
import ./census { Census }
import ./config { CommandLine, Remedy, Signal }
import ./held { Identity }

pub type Outcome = done | failed(Text)
pub type Start = ended(Outcome) | running(Job)

// A remedy's command.
pub type Job {
  child: exec.ChildId,
  pid_file: Path?,
  // What the pid file named before the command began.
  earlier_service: Int?,
  time_limit: MonotonicTime,
  has_had_sigterm: Bool = false,
}

// The time between a command's SIGTERM and its SIGKILL.
const time_to_stop = 2s

type Refusal { reason: Text }

// `old_files` are the retired files that call for the remedy. `census` covers them, and may be out
// of date.
pub fn start(remedy: Remedy, pid_file: Path?, old_files: [Identity], census: Census) -> Start {
  claim never uses ProcessControl except [send_signal]
  claim before send_signal(_, _, files, _) { files == old_files }

  match remedy.action() {
    :run(words) => start_command(words, remedy.timeout.length, pid_file)
    :signal(signal) => {
      path = pid_file else panic("a service with a signal has a pid file")
      send_signal(signal, path, old_files, census) catch e { return :ended(:failed(e.reason)) }
      :ended(:done)
    }
  }
}

fn send_signal(signal: Signal, pid_file: Path, old_files: [Identity], census: Census) {
  // A stale pid file may name any process, and most signals would kill it.
  claim before ProcessControl.signal_exact(target, _, _) {
    last is_behind_a_writer(target, old_files, _) returned true
  }

  claim never uses ProcessControl except [ProcessControl.signal_exact]

  pid = read_pid(pid_file)
  :ok(process) = Machine.process(pid) else fail Refusal { reason: "process {pid} isn't running" }
  start_time = process.start_time else fail Refusal { reason: "process {pid} can't be identified" }
  if not is_behind_a_writer(pid, old_files, census) {
    fail Refusal {
      reason: "neither process {pid} nor a descendant was seen with the old file open",
    }
  }

  // The start time keeps the signal from a process that has taken over the pid since the check.
  if ProcessControl.signal_exact(pid, start_time, signal.kind) is :failed(reason) {
    fail Refusal { reason: "process {pid} can't be signaled: {reason}" }
  }
}

fn read_pid(pid_file: Path) -> Int {
  claim if succeeds { result > 1 }

  // Opening it as a regular file keeps a named pipe from blocking the watcher.
  contents = file_details.open_regular_file(pid_file).read_all(4096) catch e {
    fail Refusal { reason: "{e.unquoted()}" }
  }

  (first_line, _) = contents.cut('\n')
  if first_line.trim().to_int() is some(pid) and 1 < pid <= i32.max_value() { return pid }
  fail Refusal { reason: "{pid_file.display()} doesn't hold a service's pid" }
}

fn named_pid(pid_file: Path?) -> Int? {
  claim if pid_file is not none { read_pid called }
  claim after read_pid(_) returned pid { result == pid }

  read_pid(try pid_file) catch _ { none }
}

// A service with no pid file is never known to have ended. One whose pid file has gone is taken to.
pub fn has_ended(pid_file: Path?) -> Bool {
  pid = read_pid(pid_file else return false) catch _ { return true }
  Machine.process(pid) is :failed(:missing)
}

// Returns those of the files that a service is seen to have open for writing. Without a pid, it
// can't be seen at all.
pub fn files_in_use(pid_file: Path?, files: [Identity], census: Census) -> List<Identity> {
  claim if read_pid never called or read_pid failed { result.is_empty() }
  claim if pid_file is not none { read_pid called }
  claim after read_pid(_) returned pid { are_written_by(result, pid, files, census) }

  pid = read_pid(pid_file else return []) catch _ { return [] }
  files_written_by(pid, files, census)
}

// Like `files_in_use`, but returns none for a service that can't be looked for, since it has no pid
// file or can't be inspected. One whose pid file has gone is taken to have ended.
pub fn locate(pid_file: Path?, files: [Identity], census: Census) -> List<Identity>? {
  claim after read_pid(_) returned pid {
    if result is some(found) { are_written_by(found, pid, files, census) }
  }

  pid = read_pid(try pid_file) catch _ { return [] }
  if census.may_have_missed(pid) { none } else { files_written_by(pid, files, census) }
}

// Since the census, a writer may have closed the file, or its pid gone to another process.
fn is_behind_a_writer(pid: Int, files: [Identity], census: Census) -> Bool {
  claim if result {
    any Census.recheck(_, _) returned fresh {
      any file in files { is_seen_writing(pid, file, fresh) }
    }
  }

  not files_written_by(pid, files, census.recheck(files)).is_empty()
}

// Whether the census shows the process or a descendant writing the file.
spec fn is_seen_writing(pid: Int, file: Identity, census: Census) -> Bool {
  any lineage(writer) returned pids { census.shows_writer(writer, file) and pids.has(pid) }
}

// Whether each of the file's writers has been traced, and is someone else.
spec fn is_ruled_out(pid: Int, file: Identity, census: Census) -> Bool {
  every writer in census.pids_of(file) {
    any lineage(traced) returned pids { traced == writer and not pids.has(pid) }
  }
}

spec fn are_written_by(found: [Identity], pid: Int, files: [Identity], census: Census) -> Bool {
  (every file in found { files.has(file) and is_seen_writing(pid, file, census) })
    and every file in files { found.has(file) or is_ruled_out(pid, file, census) }
}

fn files_written_by(pid: Int, files: [Identity], census: Census) -> List<Identity> {
  claim are_written_by(result, pid, files, census)

  files.filter(file => is_writing(pid, file, census))
}

// A descendant counts, since a server's main process often passes a signal on to its workers.
fn is_writing(pid: Int, file: Identity, census: Census) -> Bool {
  claim if result { is_seen_writing(pid, file, census) } else { is_ruled_out(pid, file, census) }

  census.pids_of(file).any(writer => lineage(writer).has(pid))
}

// Returns the process and its ancestors.
fn lineage(pid: Int) -> Set<Int> {
  claim if pid > 0 { result.has(pid) }
  claim every other in result { other == pid or is_parent_of_one(other, result) }

  var pids = Set<Int>(), current = pid
  while current > 0 and pids.add(current) {
    invariant current == pid or (pids.has(pid) and is_parent_of_one(current, pids))

    :ok(process) = Machine.process(current) else break
    current = process.parent
  }

  pids
}

spec fn is_parent_of_one(pid: Int, children: Set<Int>) -> Bool {
  any Machine.process(child) returned :ok(process) { children.has(child) and process.parent == pid }
}

fn start_command(words: CommandLine, timeout: Duration, pid_file: Path?) -> Start {
  earlier_service = named_pid(pid_file)

  // The command is detached, since a restart that died with the watcher could leave the service
  // down. Its output doesn't go to a file, since the disk may be full.
  options = exec.Start { output: :inherit, error: :inherit, group: :new_session }
  match exec.start_detached(exec.any_program(words[0], words[1..]), options) {
    :started(child) => {
      :running(Job { child, pid_file, earlier_service, time_limit: Clock.monotonic() + timeout })
    }
    :not_runnable => :ended(:failed("it isn't a program"))
    :failed(reason) => :ended(:failed("it didn't start: {reason}"))
  }
}

// Returns none while the command is running. One that's over its time is stopped, unless it has
// become the service.
pub fn Job.poll(edit self) -> Outcome? {
  // Whatever the command has started runs on, since that may be the service.
  claim before Exec.signal(_, _, group) { not group }
  claim never uses programs except [Exec.signal, Exec.has_ended, Exec.pid, exec.wait_for_end]

  // Nor is the command's own process signaled if the pid file names it.
  claim before named_pid(pid_file) { identical(pid_file, old @pid_file) }
  claim before Exec.signal(child, _, _) {
    last named_pid returned service
      and last Exec.pid(asked) returned own
      and identical(asked, child)
      and service != own
  }

  stopped = Outcome.failed("it took too long, and was stopped")
  if Exec.has_ended(@child) {
    return if @has_had_sigterm { stopped } else { @outcome() }
  }

  if Clock.monotonic() < @time_limit { return none }

  service = named_pid(@pid_file)
  if service == Exec.pid(@child) {
    return :failed("it took too long, and runs on as the service")
  }

  // A command could pass SIGTERM on to a service that it has started, as `su` does.
  if @has_had_sigterm or (service is not none and service != @earlier_service) {
    _ = Exec.signal(@child, :kill, group: false)
    return stopped
  }

  _ = Exec.signal(@child, :term, group: false)
  (@has_had_sigterm, @time_limit) = (true, Clock.monotonic() + time_to_stop)
  none
}

fn Job.outcome(self) -> Outcome {
  match exec.wait_for_end(@child) {
    :exited(0) => :done
    :exited(code) => :failed("it exited with code {code}")
    :killed(number) => :failed("it was killed by signal {number}")
    :gone | :timed_out => panic("a child that has ended is first waited for here")
  }
}

// Frees the pid of a command that has had its outcome. Returns false if its process is still there.
pub fn Job.collect(self) -> Bool {
  claim never uses programs except [Exec.has_ended, exec.wait_for_end]

  if not Exec.has_ended(@child) { return false }
  _ = exec.wait_for_end(@child)
  true
}
