// Carries out one remedy, which is a signal or a command. Nothing else may begin either.
import unix { ProcessControl }
import ./census { Census }
import ./commands { Job }
import ./config { Remedy }
import ./held { Identity }
import ./signals

pub type Outcome = done | failed(Text)
pub type Start = ended(Outcome) | running(Job)

// `old_files` are the retired files that call for the remedy. `census` covers them, and may be out
// of date.
pub fn start(remedy: Remedy, pid_file: Path?, old_files: [Identity], census: Census) -> Start {
  claim never uses ProcessControl except [signals.send]
  claim before signals.send(_, _, files, _) { files == old_files }

  match remedy.action() {
    :run(words) => commands.start(words, remedy.timeout.length, pid_file)
    :signal(signal) => {
      signals.send(signal, pid_file, old_files, census) catch e { return :ended(:failed(e.reason)) }
      :ended(:done)
    }
  }
}
