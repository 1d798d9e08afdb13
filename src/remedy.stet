// Carries out one remedy. No other module signals a service or runs a program from the config.
import exec
import unix { Machine, ProcessControl }
import ./census { Census }
import ./config { CommandLine, Remedy, Signal }
import ./held { Identity }
import ./processes { MainProcess }

pub type Outcome = done | failed(Text)
pub type Start = ended(Outcome) | running(Job)

// A remedy's command.
pub type Job {
  child: exec.ChildId,
  pid_file: Path?,
  // What the pid file named before the command began.
  earlier_service: Int?,
  time_limit: MonotonicTime,
  has_had_sigterm: Bool = false,
}

// The time between a command's SIGTERM and its SIGKILL.
const time_to_stop = 2s

type Refusal { reason: Text }

// `old_files` are the retired files that call for the remedy. `census` covers them, and may be out
// of date.
pub fn start(remedy: Remedy, pid_file: Path?, old_files: [Identity], census: Census) -> Start {
  claim never uses ProcessControl except [send_signal]
  claim before send_signal(_, _, files, _) { files == old_files }

  match remedy.action() {
    :run(words) => start_command(words, remedy.timeout.length, pid_file)
    :signal(signal) => {
      send_signal(signal, pid_file, old_files, census) catch e { return :ended(:failed(e.reason)) }
      :ended(:done)
    }
  }
}

fn send_signal(signal: Signal, pid_file: Path?, old_files: [Identity], census: Census) {
  // A stale pid file may name any process, and most signals would kill it.
  claim before ProcessControl.signal_exact(target, _, _) {
    last is_behind_a_writer(target, old_files, _) returned true
  }

  claim never uses ProcessControl except [ProcessControl.signal_exact]

  pid = match MainProcess.read(pid_file) {
    :named(pid) => pid
    :unreadable(reason) => fail Refusal { reason }
    :no_pid_file => panic("a service with a signal has a pid file")
  }

  :ok(process) = Machine.process(pid) else fail Refusal { reason: "process {pid} isn't running" }
  start_time = process.start_time else fail Refusal { reason: "process {pid} can't be identified" }
  if not is_behind_a_writer(pid, old_files, census) {
    fail Refusal {
      reason: "neither process {pid} nor a descendant was seen with the old file open",
    }
  }

  // The start time keeps the signal from a process that has taken over the pid since the check.
  if ProcessControl.signal_exact(pid, start_time, signal.kind) is :failed(reason) {
    fail Refusal { reason: "process {pid} can't be signaled: {reason}" }
  }
}

// Since the census, a writer may have closed the file, or its pid gone to another process.
fn is_behind_a_writer(pid: Int, files: [Identity], census: Census) -> Bool {
  claim if result {
    any Census.recheck(_, _) returned fresh {
      any file in files { processes.is_seen_writing(pid, file, fresh) }
    }
  }

  not MainProcess.named(pid).files_in_use(files, census.recheck(files)).is_empty()
}

fn start_command(words: CommandLine, timeout: Duration, pid_file: Path?) -> Start {
  earlier_service = MainProcess.read(pid_file).pid()

  // The command is detached, since a restart that died with the watcher could leave the service
  // down. Its output doesn't go to a file, since the disk may be full.
  options = exec.Start { output: :inherit, error: :inherit, group: :new_session }
  match exec.start_detached(exec.any_program(words[0], words[1..]), options) {
    :started(child) => {
      :running(Job { child, pid_file, earlier_service, time_limit: Clock.monotonic() + timeout })
    }
    :not_runnable => :ended(:failed("it isn't a program"))
    :failed(reason) => :ended(:failed("it didn't start: {reason}"))
  }
}

// Returns none while the command is running. One that's over its time is stopped, unless it has
// become the service.
pub fn Job.poll(edit self) -> Outcome? {
  // Whatever the command has started runs on, since that may be the service.
  claim before Exec.signal(_, _, group) { not group }
  claim never uses programs except [Exec.signal, Exec.has_ended, Exec.pid, exec.wait_for_end]

  // Nor is the command's own process signaled if the pid file names it.
  claim before MainProcess.read(pid_file) { identical(pid_file, old @pid_file) }
  claim before Exec.signal(child, _, _) {
    last MainProcess.read returned service
      and last Exec.pid(asked) returned own
      and identical(asked, child)
      and service != :named(own)
  }

  stopped = Outcome.failed("it took too long, and was stopped")
  if Exec.has_ended(@child) {
    return if @has_had_sigterm { stopped } else { @outcome() }
  }

  if Clock.monotonic() < @time_limit { return none }

  service = MainProcess.read(@pid_file).pid()
  if service == Exec.pid(@child) {
    return :failed("it took too long, and runs on as the service")
  }

  // A command could pass SIGTERM on to a service that it has started, as `su` does.
  if @has_had_sigterm or (service is not none and service != @earlier_service) {
    _ = Exec.signal(@child, :kill, group: false)
    return stopped
  }

  _ = Exec.signal(@child, :term, group: false)
  (@has_had_sigterm, @time_limit) = (true, Clock.monotonic() + time_to_stop)
  none
}

fn Job.outcome(self) -> Outcome {
  match exec.wait_for_end(@child) {
    :exited(0) => :done
    :exited(code) => :failed("it exited with code {code}")
    :killed(number) => :failed("it was killed by signal {number}")
    :gone | :timed_out => panic("a child that has ended is first waited for here")
  }
}

// Frees the pid of a command that has had its outcome. Returns false if its process is still there.
pub fn Job.collect(self) -> Bool {
  claim never uses programs except [Exec.has_ended, exec.wait_for_end]

  if not Exec.has_ended(@child) { return false }
  _ = exec.wait_for_end(@child)
  true
}
