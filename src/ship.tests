// A simulated ship's server, on which the tests run the real main and play the services.
import exec { Script }
import file_details
import io
import json
import sim
import unix { Machine, ProcessInfo, SignalKind }
import server/scenarios {
  CommandResult, HostProcess, main_host, run_command, start_command, wait, write_file,
}
import ./config { Config, Name, Period, Remedy, Service }
import ./main
import ./report
import ./state { Episode, LogRecord, State, StateFolder }

with scenarios

fn period(length: Duration) -> Period { Period { length } }

// A remedy that runs the program, with no arguments.
pub fn command(program: Str, wait: Duration, timeout: Duration? = none) -> Remedy {
  var remedy = Remedy { run: [copy program], wait: period(wait) }
  if timeout is some(length) { remedy.timeout = period(length) }
  remedy
}

// These commands do nothing, so each test plays their effect itself.
pub const reload = command("reload", 14s)
pub const restart = command("restart", 14s)

// A service that has one log, and the defaults.
pub fn service(name: Name, log: Path, pid_file: Path? = none) -> Service {
  Service { name, logs: [log], pid_file }
}

pub fn web_service(
  remedies: [Remedy] = [],
  has_error_log: Bool = false,
  grace: Duration = 10s,
) -> Service {
  var web = Service { ..service("web", "/log/web.log"), grace: period(grace), remedies }
  if has_error_log { web.logs.push("/log/error.log") }
  web
}

pub fn write_config(services: [Service], hold: Duration = 5m) {
  write_file("config.json", json.encode(Config { services, hold: period(hold) }))
}

// Unless `sees_all` is true, some process can't be inspected.
pub fn on_ship(services: [Service], hold: Duration = 5m, sees_all: Bool = true, scene: fn()) {
  files: [(Str, [u8])] = [("/log/web.log", "before\n"), ("/proc/1/status", "PPid:\t0\n")]

  scenarios.run(main.main, autostart: false, files: files, () => {
    write_config(services, hold)
    if not sees_all { delete("/proc/1") }
    scene()
  })
}

// The ship also has the programs `reload` and `restart`.
pub fn with_commands(services: [Service], hold: Duration = 5m, sees_all: Bool = true, scene: fn()) {
  sim.set_max_delay(0ms)  // The tests count on rounds that come at whole seconds.
  on_ship(services, hold, sees_all, () => {
    for program in ["reload", "restart"] { Exec.register(program, Script {}) }
    scene()
  })
}

// It also has process 100, which /web.pid names, and its child 101.
pub fn with_processes(
  services: [Service],
  hold: Duration = 5m,
  sees_all: Bool = true,
  scene: fn(),
) {
  with_commands(services, hold, sees_all, () => {
    write_file("/web.pid", "100\n")
    for (pid, parent) in [(100, 1), (101, 100)] {
      Machine.processes[pid] = ProcessInfo { name: "web", parent, memory: none, start_time: 7 }
    }

    scene()
  })
}

// The web service has both logs and no pid file.
pub fn with_remedies(scene: fn()) {
  remedies = [command("reload", 20s), command("restart", 20s)]
  with_commands([web_service(remedies, has_error_log: true)], scene: scene)
}

// It has both of them open, and the watcher is running.
pub fn with_web(scene: fn(Descriptor, Descriptor)) {
  with_remedies(() => {
    (web, errors) = (start_web(), open_error_log())
    _ = start_watcher()
    scene(web, errors)
  })
}

// The web service is process 100. Some process can't be inspected, unless the test says otherwise.
pub fn with_pid_file(
  remedies: [Remedy],
  hold: Duration = 24h,
  sees_all: Bool = false,
  has_error_log: Bool = false,
  grace: Duration = 10s,
  scene: fn(),
) {
  web = Service { ..web_service(remedies, has_error_log, grace), pid_file: "/web.pid" }
  with_processes([web], hold, sees_all, scene)
}

pub fn launch_watcher() -> HostProcess { start_command("watch config.json --state state") }

// Returns between two of the watcher's rounds, which come at each whole second.
pub fn start_watcher() -> HostProcess {
  watcher = launch_watcher()
  wait(1500ms)
  watcher
}

// Ends the watcher, and returns the one that's started after `meanwhile`.
pub fn with_watcher_down(
  watcher: HostProcess,
  signal: SignalKind = :kill,
  meanwhile: fn(),
) -> HostProcess {
  watcher.signal(signal)
  meanwhile()
  start_watcher()
}

pub fn restart_watcher(watcher: HostProcess, signal: SignalKind = :kill) -> HostProcess {
  with_watcher_down(watcher, signal, () => {})
}

// Runs a watcher for long enough to save the logs, and stops it. Another starts after `meanwhile`.
pub fn between_watchers(meanwhile: fn()) {
  _ = with_watcher_down(start_watcher(), :term, () => {
    wait(1s)
    meanwhile()
  })
}

pub fn on_disk<R: Owned>(work: fn() -> R fails io.Error) -> R {
  main_host().run_function(() => work() catch e { panic("the test couldn't use the disk: {e}") })
}

// One descriptor of a fake process. A hard link in /proc stands in for its open file. It outlasts
// a power cut, so that a test can go on writing, and expect every line.
pub data Descriptor { pid: Int, number: Int = 3 }

fn Descriptor.link(self) -> Path { "/proc/{@pid}/fd/{@number}" }

// Makes the process one that can't be inspected.
pub fn Descriptor.hide(self) {
  main_host().edit_disk(disk => disk.denied.push("/proc/{@pid}/fdinfo/{@number}"))
}

pub fn Descriptor.open(self, path: Path) {
  @close()
  on_disk(() => {
    for folder in ["fd", "fdinfo"] { io.make_folders("/proc/{@pid}/{folder}") }
    _ = io.open_to_write(path)
    io.save("/proc/{@pid}/fdinfo/{@number}", "flags:\t0102001\n")
    file_details.make_hard_link(path, @link())
    io.sync_parent(@link())
  })
}

pub fn Descriptor.write(self, text: Str) {
  on_disk(() => {
    file = io.open_to_write(@link(), create: false)
    file.add(text)
    file.sync()
  })
}

pub fn Descriptor.close(self) { on_disk(() => io.remove(@link())) }

// Starts a process that has the web log open.
pub fn start_web(pid: Int = 100) -> Descriptor {
  web = Descriptor { pid }
  web.open("/log/web.log")
  web
}

// The descriptor that a process uses for the error log.
pub fn error_descriptor(pid: Int = 100) -> Descriptor { Descriptor { pid, number: 4 } }

pub fn open_error_log(pid: Int = 100) -> Descriptor {
  errors = error_descriptor(pid)
  errors.open("/log/error.log")
  errors
}

pub fn exists(path: Path) -> Bool { on_disk(() => io.exists(path)) }
pub fn move(from: Path, to: Path) { on_disk(() => io.rename(from, to)) }
pub fn make_link(target: Path, at: Path) { on_disk(() => file_details.make_symlink(target, at)) }
pub fn set_mode(path: Path, mode: Int) { on_disk(() => file_details.chmod(path, mode)) }
pub fn delete(path: Path) { on_disk(() => io.remove_tree(path)) }

// Renames a log and creates its successor, as logrotate does.
pub fn rotate(log: Path = "/log/web.log", generation: Int = 1) {
  move(log, "{log}.{generation}")
  on_disk(() => io.save(log, ""))
}

// Returns the contents of each rescue file, oldest first.
pub fn rescued() -> List<Text> {
  on_disk(() => {
    if not io.exists("state/rescued") { return List<Text>() }
    io.list_names("state/rescued").map(name => io.read_text("state/rescued/{name}"))
  })
}

pub fn saved_state() -> State {
  state = on_disk(() => StateFolder { path: "state" }.load() catch e { panic("{e}") })
  state else panic("nothing is saved")
}

// Returns what the watcher has saved about its first log.
pub fn saved_log() -> LogRecord { saved_state().logs[0] }

// Returns the first log's rotations, oldest first.
pub fn rotations() -> List<Episode> {
  log = saved_log()
  (log.past + log.retired).sorted_by(old => old.retired_at)
}

// Returns each rotation's standing and remedies, as in "switched, reload: worked".
pub fn results() -> List<Text> {
  rotations().map(episode => {
    var result: Text = episode.standing.label
    for index, attempt in episode.attempts {
      result.add(", {attempt.remedy}: {report.verdict(episode, index).label}")
    }

    result
  })
}

// Opens a file for just long enough to add a line, as a program that isn't the service.
pub fn append_note(path: Path) { on_disk(() => io.append_lines(path, "a note\n")) }

pub fn run_report() -> CommandResult { run_command("report --state state") }

pub fn expect_report(exit_code: Int, parts: [Str]) {
  result = run_report()
  for part in parts { expect result.stdout.contains(part) }
  expect result.exit_code == exit_code
}

pub fn keep_writing(writers: [Descriptor], seconds: Int) {
  for _ in 0..seconds {
    for writer in writers { writer.write("line\n") }
    wait(1s)
  }
}
