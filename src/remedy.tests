import exec { FakeExec, FakeStreams, Script, Scripts }
import file_details
import io
import system { Disks, FakeDisk }
import tasks
import unix {
  Children, Process, FakeMachine, FakeProcess, Machine, ProcessControl, ProcessInfo, SignalKind,
}
import ./census { Census }
import ./config { Period, Remedy, Signal }
import ./held { Held }

// Process 50 is the main process of a service, and 51 is its worker. Process 60 is a bystander.
fn machine() -> FakeMachine {
  processes = Map.of([(50, 1), (51, 50), (60, 1)], ((pid, parent)) => {
    (pid, ProcessInfo { name: "fake", parent, memory: none, start_time: 7 })
  })

  FakeMachine { processes }
}

with Fs, Disk, Disks, FileInfo, FileControl = FakeDisk.new(),
  Exec, Scripts = FakeExec.new(),
  Children = exec.FakeChildren.new(),
  Process, ProcessControl = FakeProcess { live_pids: [50, 51, 60] },
  Machine = machine(),
  Net = FakeStreams.new()

// Only the worker has the old file open. `meanwhile` comes between the census and the signal.
fn signal_with_pid_file(contents: Str?, meanwhile: fn() fails io.Error) -> Outcome {
  for folder in ["fd", "fdinfo"] { io.make_folders("/proc/51/{folder}") }
  io.save("/old", "")
  io.save("/proc/51/fdinfo/3", "flags:\t01\n")
  file_details.make_hard_link("/old", "/proc/51/fd/3")
  if contents is some(text) { io.save("/pid", text) }

  remedy = Remedy { signal: Signal { kind: :hup } }
  files = [Held.open("/old").identity]
  census = Census.of(files)
  meanwhile()
  :ended(outcome) = start(remedy, "/pid", files, census) else panic("it has no job")
  outcome
}

test "a signal goes to the process in the pid file, if it's a writer or a writer's ancestor" {
  pid = each(50, 51)
  expect signal_with_pid_file("{pid}\n", () => {}) == :done
  expect ProcessControl.sent_signals.map(sent => (sent.pid, sent.what)) == [(pid, :hup)]
}

test "a stale, damaged or missing pid file gets nobody signaled" {
  contents: Str? = each(none, "60", "61", "1", "0", "-1", "", "fifty", "99999999999")
  expect signal_with_pid_file(contents, () => {}) is :failed(_)
  expect ProcessControl.sent_signals.is_empty()
}

// What becomes of the worker's descriptor, or of the worker.
type Change = closed | leads_elsewhere | only_reads | hidden | has_another_parent

test "nor does a census that's out of date" {
  change = each(Change.all)
  outcome = signal_with_pid_file("50\n", () => match change {
    :closed => io.remove("/proc/51/fd/3")
    :leads_elsewhere => io.save("/proc/51/fd/3", "")
    :only_reads => io.save("/proc/51/fdinfo/3", "flags:\t00\n")
    :hidden => Fs.denied = ["/proc/51"]
    :has_another_parent => {
      Machine.processes[51] = ProcessInfo { name: "fake", parent: 60, memory: none, start_time: 8 }
    }
  })

  expect outcome is :failed(_) and ProcessControl.sent_signals.is_empty()
}

fn run_script(script: Script) -> Outcome {
  Exec.register("restart", script)
  remedy = Remedy { run: ["restart", "web"], timeout: Period { length: 1m } }
  match start(remedy, none, [], Census.of([])) {
    :ended(outcome) => outcome
    :running(job) => poll_to_end(job, _ => {})
  }
}

// `each_second` is given the time since the start.
fn poll_to_end(take job: Job, each_second: fn(Int)) -> Outcome {
  var second = 0
  loop {
    each_second(second)
    if job.poll() is some(outcome) { return outcome }
    _ = tasks.sleep(1s)
    second += 1
  }
}

test "a command's outcome says how it ended" {
  expect run_script(Script { steps: [:sleep(59s)] }) == :done
  expect Exec.calls == [["restart", "web"]]
  expect run_script(Script { code: 3 }) == :failed("it exited with code 3")
  expect run_script(Script { runnable: false }) == :failed("it isn't a program")
  expect run_script(Script { steps: [:sleep(1h)], ignores_signals: true })
    == :failed("it took too long, and was stopped")
}

// What the pid file comes to name while a command hangs.
type NewService = unchanged | removed | another_process | the_command

test "a timeout stops the command alone, and never once the pid file names it" {
  (new_service, changes_at) = (each(NewService.all), each(0, 60, 61, 62))
  Exec.register("restart", Script { steps: [:sleep(1h)], ignores_signals: true })
  io.save("/pid", "50\n")
  remedy = Remedy { run: ["restart"], timeout: Period { length: 1m } }
  :running(job) = start(remedy, "/pid", [], Census.of([])) else panic("it has a script")
  outcome = poll_to_end(copy job, second => if second == changes_at {
    match new_service {
      :unchanged => {}
      :removed => io.remove("/pid")
      :another_process => io.save("/pid", "60\n")
      :the_command => io.save("/pid", "{Exec.pid(job.child)}\n")
    }
  })

  expect outcome is :failed(reason) and reason.starts_with("it took too long")
  var expected = List<SignalKind>()
  if changes_at > 60 or new_service is :unchanged | :removed { expected.push(:term) }
  if new_service is not :the_command { expected.push(:kill) }
  expect Exec.signals == expected and Exec.signal.calls.all(call => not call.args.group)
  expect job.collect() == (new_service is not :the_command)
}
