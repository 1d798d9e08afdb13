// Runs a remedy's command, and stops one that takes too long.
import exec
import ./config { CommandLine }
import ./processes { MainProcess }
import ./remedy { Outcome, Start }

// A remedy's command.
pub type Job {
  child: exec.ChildId,
  pid_file: Path?,
  // What the pid file named before the command began.
  earlier_service: Int?,
  time_limit: MonotonicTime,
  has_had_sigterm: Bool = false,
}

// The time between a command's SIGTERM and its SIGKILL.
const time_to_stop = 2s

pub fn start(words: CommandLine, timeout: Duration, pid_file: Path?) -> Start {
  earlier_service = MainProcess.read(pid_file).pid()

  // The command is detached, since a restart that died with the watcher could leave the service
  // down. Its output doesn't go to a file, since the disk may be full.
  options = exec.Start { output: :inherit, error: :inherit, group: :new_session }
  match exec.start_detached(exec.any_program(words[0], words[1..]), options) {
    :started(child) => {
      :running(Job { child, pid_file, earlier_service, time_limit: Clock.monotonic() + timeout })
    }
    :not_runnable => :ended(:failed("it isn't a program"))
    :failed(reason) => :ended(:failed("it didn't start: {reason}"))
  }
}

// Returns none while the command is running. One that's over its time is stopped, unless it has
// become the service.
pub fn Job.poll(edit self) -> Outcome? {
  // Whatever the command has started runs on, since that may be the service.
  claim before Exec.signal(_, _, group) { not group }
  claim never uses programs except [Exec.signal, Exec.has_ended, Exec.pid, exec.wait_for_end]

  // Nor is the command's own process signaled if the pid file names it.
  claim before MainProcess.read(pid_file) { identical(pid_file, old @pid_file) }
  claim before Exec.signal(child, _, _) {
    last MainProcess.read returned service
      and last Exec.pid(asked) returned own
      and identical(asked, child)
      and service.pid() != own
  }

  stopped = Outcome.failed("it took too long, and was stopped")
  if Exec.has_ended(@child) {
    return if @has_had_sigterm { stopped } else { @outcome() }
  }

  if Clock.monotonic() < @time_limit { return none }

  service = MainProcess.read(@pid_file).pid()
  if service == Exec.pid(@child) {
    return :failed("it took too long, and runs on as the service")
  }

  // A command could pass SIGTERM on to a service that it has started, as `su` does.
  if @has_had_sigterm or (service is not none and service != @earlier_service) {
    _ = Exec.signal(@child, :kill, group: false)
    return stopped
  }

  _ = Exec.signal(@child, :term, group: false)
  (@has_had_sigterm, @time_limit) = (true, Clock.monotonic() + time_to_stop)
  none
}

fn Job.outcome(self) -> Outcome {
  match exec.wait_for_end(@child) {
    :exited(0) => :done
    :exited(code) => :failed("it exited with code {code}")
    :killed(number) => :failed("it was killed by signal {number}")
    :gone | :timed_out => panic("a child that has ended is first waited for here")
  }
}

// Frees the pid of a command that has had its outcome. Returns false if its process is still there.
pub fn Job.collect(self) -> Bool {
  claim never uses programs except [Exec.has_ended, exec.wait_for_end]

  if not Exec.has_ended(@child) { return false }
  _ = exec.wait_for_end(@child)
  true
}
