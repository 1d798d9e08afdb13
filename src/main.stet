// leftbehind check CONFIG
import cli
import io
import settings
import system
import ./config { Config }

// Catches services that are still writing to rotated or deleted logs.
type Subcommand =
  | check(config: cli.File)  // check a config file, and show what it asks for

Subcommand is cli.Cli

fn load_config() -> Config {
  settings.load(() => {
    :check(file) = cli.given<Subcommand>()
    settings.read_json<Config>(file.path())
  })
}

fn show_config(config: Config) {
  for service in config.services {
    Console.print("{service.name}: has {service.grace} to switch by itself")
    for path in service.logs { Console.print("  log {path}") }
    for index, remedy in service.remedies {
      Console.print("  remedy {index + 1}: {remedy.name()}, then wait {remedy.wait}")
    }
  }
}

fn run(command: Subcommand) -> u8 {
  match command {
    :check(_) => show_config(load_config())
  }

  0
}

fn main() -> u8 {
  command = cli.read<Subcommand>("leftbehind") catch e { return cli.report(e) }
  run(command) catch e { io.report(2, "leftbehind: {system.unquoted_line("{e}")}") }
}
