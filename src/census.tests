import file_details
import io
import system { FakeDisk }
import ./held { Held, Identity }

with Fs, Disk, FileInfo, FileControl = FakeDisk.new()

fn make_log(path: Path) -> Identity {
  io.make_folders("/proc/1/fd")
  io.save(path, "")
  Held.open(path).identity
}

// A hard link stands in for /proc's link to an open file.
fn open_in(pid: Int, number: Int, path: Path, flags: Str) {
  for folder in ["fd", "fdinfo"] { io.make_folders("/proc/{pid}/{folder}") }
  file_details.make_hard_link(path, "/proc/{pid}/fd/{number}")
  io.save("/proc/{pid}/fdinfo/{number}", "pos:\t0\nflags:\t{flags}\nmnt_id:\t32\n")
}

test "writers are found, and readers aren't" {
  (log, other) = (make_log("/log"), make_log("/other"))
  open_in(30, 1, "/log", "0102001")
  open_in(30, 2, "/log", "0102001")
  open_in(4, 3, "/log", "02100002")
  open_in(5, 3, "/log", "0100000")
  open_in(6, 3, "/other", "0102001")
  census = Census.of([log, other])
  expect census.pids_of(log) == [4, 30] and census.pids_of(other) == [6] and census.is_complete
}

test "a process that can't be inspected leaves the census incomplete" {
  log = make_log("/log")
  open_in(7, 3, "/log", "0102001")
  Fs.denied = ["/proc/7/fd"]
  expect not Census.of([log]).is_complete
}

test "so does a /proc that hides processes" {
  log = make_log("/log")
  io.remove_tree("/proc/1")
  expect not Census.of([log]).is_complete
}
