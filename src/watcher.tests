import server/scenarios { read_file, run_command, set_disk_fault, wait, write_file }
import ./ship { delete, move, on_ship, plain_web, rescued, rotate, start_watcher, start_web }

with scenarios

test "lines are rescued from a renamed or deleted log, and not from a live one" {
  on_ship(plain_web, () => {
    web = start_web()
    _ = start_watcher()
    web.write("live\n")
    wait(1s)
    if each(true, false) { rotate() } else { delete("/log/web.log") }
    web.write("one\ntw")
    wait(2s)
    expect rescued() == ["one\n"]
    web.write("o\n")
    wait(1s)
    expect rescued() == ["one\ntwo\n"]
  })
}

test "each generation of a log has a rescue file of its own" {
  on_ship(plain_web, () => {
    first = start_web()
    _ = start_watcher()
    rotate()
    second = start_web(101)
    wait(1s)
    rotate(generation: 2)
    second.write("second\n")
    first.write("first\n")
    wait(2s)
    expect rescued() == ["first\n", "second\n"] and read_file("/log/web.log") == ""
  })
}

test "a log that's truncated in place strands nothing" {
  on_ship(plain_web, () => {
    web = start_web()
    _ = start_watcher()
    write_file("/log/web.log", "")
    web.write("after\n")
    wait(5s)
    expect rescued().is_empty()
  })
}

test "a rotation that's undone ends the rescue" {
  on_ship(plain_web, () => {
    web = start_web()
    _ = start_watcher()
    rotate()
    web.write("stranded\n")
    wait(2s)
    move("/log/web.log.1", "/log/web.log")
    web.write("live\n")
    wait(2s)
    expect rescued() == ["stranded\n"]
  })
}

test "the last lines are rescued before the watcher stops" {
  on_ship(plain_web, () => {
    web = start_web()
    watcher = start_watcher()
    rotate()
    web.write("last\n")
    watcher.signal(:term)
    expect watcher.wait_for_exit(1s) == 0 and rescued() == ["last\n"]
  })
}

test "lines wait for a full disk, and the trouble is logged once" {
  on_ship(plain_web, () => {
    web = start_web()
    watcher = start_watcher()
    rotate()
    web.write("one\n")
    set_disk_fault(:full)
    wait(20s)
    set_disk_fault(:ok)
    wait(2s)
    expect rescued() == ["one\n"] and watcher.stderr().count("state: can't be saved") == 1
  })
}

test "a second watcher can't share the state folder" {
  on_ship(plain_web, () => {
    _ = start_watcher()
    second = run_command("watch config.json --state state")
    expect second.exit_code == 2 and second.stderr.contains("another watcher")
  })
}
