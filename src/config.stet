// The operator's config file: the services, their logs and their remedies.
import json { Json }
import time
import unix

pub data Config is Json {
  services: List<Service>,
  // The time between two looks at each log.
  poll: Period = Period { length: 1s },
  // How long a quiet old file is held when some processes can't be inspected.
  hold: Period = Period { length: 24h },
}
  where not services.is_empty(), "needs at least one service",
    are_distinct(services.map(service => copy service.name)), "has two services of one name",
    are_distinct(log_paths(services)), "lists a log twice"

pub data Service is Json {
  name: Name,
  logs: List<Path>,
  pid_file: Path? = none,
  // How long the service has to switch by itself after a rotation.
  grace: Period = Period { length: 30s },
  // How much of a deleted file's end to rescue when it's found. None means all of it.
  backlog: ByteCount? = none,
  // A deleted file that's larger than this doesn't get the rest of its grace. None means no limit.
  deleted_limit: ByteCount? = none,
  // The gentlest comes first.
  remedies: List<Remedy> = [],
}
  where not logs.is_empty(), "needs at least one log",
    logs.all(path => is_absolute_file(path)), "needs the absolute path of each log",
    pid_file is not none or remedies.all(remedy => remedy.signal is none),
    "needs a pid_file to send a signal to"

pub data Remedy is Json {
  signal: Signal? = none,
  run: CommandLine? = none,
  // How long the remedy has to work, once the signal has been sent or the command has ended.
  wait: Period = Period { length: 30s },
  // How long the command may run.
  timeout: Period = Period { length: 5m },
} where (signal is none) != (run is none), "needs either signal or run"

// A service's name begins the names of its rescue files.
pub type Name = Text where is_name(it), "must be letters, digits and . _ - @, and not start with ."
pub type ByteCount = Int where it >= 0, "must be a whole number of bytes, from 0"
pub type CommandLine = List<Text> where not it.is_empty(), "needs a program"

pub data Period { length: Duration } where length > 0s

pub Period is Shown {
  fn text(self) -> Text { "{@length}" }
}

pub Period is FromText {
  misfit = "must be a time above zero, such as 30s or 5m"

  fn read(text: Str) -> Period? {
    length = try time.parse_duration(text)
    if length > 0s { Period { length } } else { none }
  }
}

pub data Signal { kind: unix.SignalKind }

pub Signal is Shown {
  fn text(self) -> Text { "SIG{@kind.name.upper_ascii()}" }
}

pub Signal is FromText {
  misfit = "must be a signal's name, such as HUP or USR1"

  fn read(text: Str) -> Signal? {
    name = text.lower_ascii()
    Signal { kind: try unix.SignalKind.from_name(name.trim_prefix("sig")) }
  }
}

pub type Action = signal(Signal) | run(CommandLine)

pub fn Remedy.action(self) -> Action {
  if @signal is some(signal) { return :signal(signal) }
  :run(@run else panic("a remedy has a signal or a command"))
}

// What the remedy is called in the log and the report.
pub fn Remedy.name(self) -> Text {
  match @action() {
    :signal(signal) => signal.text()
    :run(words) => words.join(" ")
  }
}

fn is_name(text: Str) -> Bool {
  not text.is_empty()
    and not text.starts_with(".")
    and text.bytes.all(byte => byte.is_letter() or byte.is_digit() or "._-@".has(byte))
}

fn is_absolute_file(path: Path) -> Bool {
  text = path.display()
  text.starts_with("/") and not text.ends_with("/") and path.name() is not none
}

fn log_paths(services: [Service]) -> List<Text> {
  services.flat_map(service => service.logs.map(path => path.display()))
}

fn are_distinct(texts: [Text]) -> Bool { Set.of(texts).size == texts.size }
