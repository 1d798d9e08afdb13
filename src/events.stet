// The watcher's own log.
import system

pub fn announce(subject: Str, message: Str) {
  Log.line("{system.unquoted_line(subject)}: {system.unquoted_line(message)}")
}

// Keeps a problem for the report. One that lasts for many rounds is only logged once.
pub fn note_problem(edit noted: Text?, subject: Str, take problem: Text?) {
  if problem == noted { return }
  announce(subject, problem else "working again")
  noted = problem
}
