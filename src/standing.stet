// Compares a retired file with its successor.
import json { Json }

pub table Standing | label: Str {
  left_behind      | "left behind"
  partly_switched  | "partly switched"
  quiet            | "quiet"
  switched         | "switched"
  stopped          | "stopped"
  // These two are only given to a file that's no longer held.
  restored         | "restored"
  lost             | "lost track"
}

pub Standing is Json

// Whether any process has the old file open for writing.
pub type Openness = open | closed | unknown

// The new file is in use if it has grown, or if a process has it open for writing.
pub table compare(old_file: Openness, is_old_growing: Bool, is_new_in_use: Bool) -> Standing {
  :closed  | _     | true  => :switched
  :closed  | _     | false => :stopped
  :unknown | false | true  => :switched
  _        | _     | true  => :partly_switched
  _        | true  | false => :left_behind
  _        | false | false => :quiet
}

// A service has only switched if it uses the new file, and nothing shows that it's still on the
// old.
claim every old_file: Openness, is_growing: Bool, is_new_in_use: Bool {
  if compare(old_file, is_growing, is_new_in_use) is :switched {
    is_new_in_use and old_file is not :open and (old_file is :closed or not is_growing)
  }
}

// A service that writes to both files is always shown as partly switched.
claim every old_file: Openness {
  old_file is :closed or compare(old_file, true, true) is :partly_switched
}
