import file_details
import io
import system { FakeDisk }
import ./held { Held, Identity }

with Fs, Disk, FileInfo, FileControl = FakeDisk.new()

fn make_log(path: Path) -> Identity {
  io.make_folders("/proc/1/fd")
  io.save(path, "")
  Held.open(path).identity
}

// A hard link stands in for /proc's link to an open file.
fn open_at(owner: Path, number: Int, path: Path, flags: Str) {
  for folder in ["fd", "fdinfo"] { io.make_folders("{owner}/{folder}") }
  file_details.make_hard_link(path, "{owner}/fd/{number}")
  io.save("{owner}/fdinfo/{number}", "pos:\t0\nflags:\t{flags}\nmnt_id:\t32\n")
}

fn open_in(pid: Int, number: Int, path: Path, flags: Str) {
  open_at("/proc/{pid}", number, path, flags)
}

test "writers are found, and readers aren't" {
  (log, other) = (make_log("/log"), make_log("/other"))
  open_in(30, 1, "/log", "0102001")
  open_in(30, 2, "/log", "0102001")
  open_in(4, 3, "/log", "02100002")
  open_in(5, 3, "/log", "0100000")
  open_in(6, 3, "/other", "0102001")
  census = Census.of([log, other])
  expect census.pids_of(log) == [4, 30] and census.pids_of(other) == [6] and census.is_complete
}

test "a process that can't be inspected leaves the census incomplete" {
  log = make_log("/log")
  open_in(7, 3, "/log", "0102001")
  Fs.denied = ["/proc/7/fd"]
  expect not Census.of([log]).is_complete
}

test "so does a /proc that hides processes" {
  log = make_log("/log")
  io.remove_tree("/proc/1")
  expect not Census.of([log]).is_complete
}

type Access = reads | writes | does_both
data Holder { access: Access, is_on_log: Bool, has_main_thread: Bool }
type Holders = List<Holder> where it.size <= 5

test "the writers are exactly the processes that can write the file, by any thread" (
  holders: Holders,
) {
  (log, _) = (make_log("/log"), make_log("/other"))
  var expected = List<Int>()
  for index, holder in holders {
    (pid, thread) = (10 + 2 * index, 11 + 2 * index)
    io.make_folders("/proc/{pid}/fd")
    io.make_folders("/proc/{pid}/task/{pid}/fd")
    path: Path = if holder.is_on_log { "/log" } else { "/other" }
    flags = "010000{Int(holder.access)}"
    open_at("/proc/{pid}/task/{thread}", 3, path, flags)
    if holder.has_main_thread {
      open_at("/proc/{pid}/task/{pid}", 3, path, flags)
      open_in(pid, 3, path, flags)
    }

    if holder.is_on_log and holder.access is not :reads { expected.push(pid) }
  }

  census = Census.of([log])
  expect census.pids_of(log) == expected and census.is_complete
}
