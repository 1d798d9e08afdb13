// Signals a service, once it's sure that the process has to do with an old file.
import unix { Machine, ProcessControl }
import ./census { Census }
import ./config { Signal }
import ./held { Identity }
import ./processes { MainProcess }

pub data Refusal { reason: Text }

pub fn send(signal: Signal, pid_file: Path?, old_files: [Identity], census: Census) {
  // A stale pid file may name any process, and most signals would kill it.
  claim before ProcessControl.signal_exact(target, _, _) {
    last is_behind_a_writer(target, old_files, _) returned true
  }

  claim never uses ProcessControl except [ProcessControl.signal_exact]

  pid = match MainProcess.read(pid_file) {
    :named(pid) => pid
    :unreadable(reason) => fail Refusal { reason }
    :no_pid_file => panic("a service with a signal has a pid file")
  }

  :ok(process) = Machine.process(pid) else fail Refusal { reason: "process {pid} isn't running" }
  start_time = process.start_time else fail Refusal { reason: "process {pid} can't be identified" }
  if not is_behind_a_writer(pid, old_files, census) {
    fail Refusal {
      reason: "neither process {pid} nor a descendant was seen with the old file open",
    }
  }

  // The start time keeps the signal from a process that has taken over the pid since the check.
  if ProcessControl.signal_exact(pid, start_time, signal.kind) is :failed(reason) {
    fail Refusal { reason: "process {pid} can't be signaled: {reason}" }
  }
}

// Since the census, a writer may have closed the file, or its pid gone to another process.
fn is_behind_a_writer(pid: Int, files: [Identity], census: Census) -> Bool {
  claim if result {
    any Census.recheck(_, _) returned rechecked {
      any file in files { processes.is_seen_writing(pid, file, rechecked) }
    }
  }

  fresh = census.recheck(files)
  files.any(file => processes.is_writing(pid, file, fresh))
}
