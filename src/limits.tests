// Tries the deleted limit. A simulated file isn't deleted while /proc shows a writer of it, so the
// writers here are out of sight, and test/limits.py has those that can be seen.
import io
import server/scenarios { HostProcess, wait }
import ./ship {
  delete, expect_report, on_disk, results, rotate, run_report, start_watcher, start_web,
  with_remedies, write_config,
}

with scenarios

const grace = 1m

// Some process can't be inspected, so old files are held for a day.
fn configure(limit: Int?, remedies: [Str] = []) {
  delete("/proc/1")
  setting = if limit is some(size) { `"deleted_limit":` + "{size}," } else { "" }
  service = `{"name":"web","logs":["/log/web.log"],`
    + setting
    + `"grace":"`
    + "{grace}"
    + `","remedies":[`
    + remedies.join(",")
    + "]}"
  write_config(service, hold: 24h)
}

type HiddenWriter { file: io.File }

fn HiddenWriter.new(path: Path = "/log/web.log") -> HiddenWriter {
  HiddenWriter { file: on_disk(() => io.open_to_write(path)) }
}

fn HiddenWriter.write(self, text: Str) { on_disk(() => @file.add(text)) }

fn rotate_and_delete(generation: Int = 1) {
  rotate(generation: generation)
  delete("/log/web.log.{generation}")
}

fn restart_watcher(watcher: HostProcess) -> HostProcess {
  watcher.signal(:kill)
  start_watcher()
}

fn expect_no_limit_in_report() { expect not run_report().stdout.contains("limit") }

test "a quiet service is over its limit once the file is both deleted and larger" {
  with_remedies(() => {
    configure(1000)
    HiddenWriter().write("x".repeat(1193))
    watcher = start_watcher()
    rotate()
    wait(2s)
    expect_report(0, ["web: quiet"])
    expect_no_limit_in_report()

    delete("/log/web.log.1")
    wait(1s)
    line = "      deleted file still open: 1200 bytes, over the limit of 1000\n"
    expect_report(1, ["web: over its limit\n", line])

    // The limit is that of the running watcher.
    configure(1200)
    wait(1m)
    expect_report(1, [line])

    // With no writer in sight, a restart loses the file, which is then no longer over the limit.
    configure(1000)
    _ = restart_watcher(watcher)
    expect results() == ["lost track"]
    expect_no_limit_in_report()
  })
}

test "each file counts alone" {
  with_remedies(() => {
    configure(7)
    _ = start_watcher()
    rotate_and_delete()
    HiddenWriter().write("second\n")
    wait(2s)
    rotate_and_delete(generation: 2)
    wait(2s)
    expect run_report().stdout.count("deleted file still open: 7 bytes\n") == 2
    expect_no_limit_in_report()
  })
}

test "a file that has switched or stopped shows that it's over the limit, and needs no attention" {
  with_remedies(() => {
    configure(0)
    web = start_web()
    _ = start_watcher()
    rotate()
    wait(2s)
    has_switched = each(true, false)
    if has_switched { web.open("/log/web.log") } else { web.close() }
    wait(15s)
    delete("/log/web.log.1")
    wait(1s)
    expect results() == [if has_switched { "switched" } else { "stopped" }]
    expect_report(0, ["web: ok", "deleted file still open: 7 bytes, over the limit of 0\n"])
  })
}

test "a service that needs attention anyway keeps its summary" {
  with_remedies(() => {
    configure(0)
    web = HiddenWriter()
    _ = start_watcher()
    rotate_and_delete()
    wait(2s)
    web.write("line\n")
    wait(2s)
    expect_report(1, ["web: left behind", "12 bytes, over the limit of 0"])
    wait(grace)
    expect_report(1, ["web: over its limit"])
  })
}
