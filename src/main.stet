// leftbehind watch CONFIG --state FOLDER
// leftbehind report --state FOLDER
// leftbehind scan CONFIG
// leftbehind check CONFIG
import cli
import io
import settings
import sockets
import system
import ./config { Config }
import ./descriptor_names
import ./events
import ./report { Report }
import ./search { Search }
import ./state { StateFolder }
import ./watcher

// Catches services that are still writing to rotated or deleted logs.
type Subcommand =
  | watch(config: cli.File, Options)  // watch the logs until stopped by a signal
  | report(Options)                   // show what has been rescued, and which remedies worked
  | scan(config: cli.File)            // list the old files that are still open for writing
  | check(config: cli.File)           // check a config file, and show what it asks for

data Options {
  state: cli.File,  // where the rescued lines and the watcher's records are kept
}

Subcommand is cli.Cli
Options is cli.Cli { state as "--state FOLDER" }

fn load_config() -> Config {
  settings.load(() => match cli.given<Subcommand>() {
    :watch(file, _) | :scan(file) | :check(file) => settings.read_json<Config>(file.path())
    :report(_) => panic("a report needs no config")
  })
}

fn show_config(config: Config) {
  for service in config.services {
    Console.print("{service.name}: has {service.grace} to switch by itself")
    for path in service.logs { Console.print("  log {path}") }
    if service.backlog is some(size) {
      Console.print("  backlog {report.plain_count(size, "byte")}")
    }

    if service.deleted_limit is some(size) {
      Console.print("  deleted limit {report.plain_count(size, "byte")}")
    }

    for index, remedy in service.remedies {
      Console.print("  remedy {index + 1}: {remedy.name()}, then wait {remedy.wait}")
    }
  }
}

fn watch(config: Config, folder: StateFolder) -> u8 {
  // Rescued lines are as confidential as the logs that they come from.
  system.private_file_modes()
  _lock = folder.lock() catch io.Error { reason: :busy, .. } {
    return io.report(2, "leftbehind: another watcher is using {folder.path.display()}")
  }

  is_all_saved =
    sockets.receive_signals([:term, :int, :hup], stop => watcher.run(config, folder, stop))
  if is_all_saved {
    0
  } else {
    io.report(1, "leftbehind: stopped with work that isn't saved")
  }
}

fn show_report(folder: StateFolder) -> u8 {
  state = folder.load()
    else return io.report(2, "leftbehind: no watcher has saved anything in {folder.path.display()}")

  warning: Str? = if not folder.has_watcher() {
    "the watcher isn't running"
  } else if state.is_stale(Clock.now()) {
    "the watcher hasn't saved since then, so its disk may be full"
  } else {
    none
  }

  report = Report.of(state, warning, folder.rescue_folder().display())
  for line in report.lines { Console.print(line) }
  if report.needs_attention { 1 } else { 0 }
}

fn scan(config: Config) -> u8 {
  // It changes nothing, and signals nobody. The only program that it runs is readlink.
  claim never uses files except [files.read, descriptor_names.read]
  claim never uses programs except [descriptor_names.read]

  // A search with a gap never passes for a whole one.
  claim any Search.run(_, _) returned finished {
    result == if finished.has_gap() { 2 } else if finished.found.is_empty() { 0 } else { 1 }
  }

  search = Search.run(config.services)
  for problem in search.problems { events.announce("leftbehind", problem.message) }
  if not search.census.shows_processes {
    events.announce("leftbehind", "/proc shows no process, so no open file can be seen")
  } else if not search.census.is_complete {
    events.announce("leftbehind", "some processes can't be inspected, so files may be missed")
  }

  for file in search.found { Console.print(report.describe_old_file(file)) }
  if search.has_gap() { return 2 }
  if not search.found.is_empty() { return 1 }
  Console.print("nothing left behind")
  0
}

fn run(command: Subcommand) -> u8 {
  match command {
    :watch(_, options) => watch(load_config(), StateFolder { path: options.state.path() })
    :report(options) => show_report(StateFolder { path: options.state.path() })
    :scan(_) => scan(load_config())
    :check(_) => {
      show_config(load_config())
      0
    }
  }
}

fn main() -> u8 {
  command = cli.read<Subcommand>("leftbehind") catch e { return cli.report(e) }
  run(command) catch e { io.report(2, "leftbehind: {system.unquoted_line("{e}")}") }
}
