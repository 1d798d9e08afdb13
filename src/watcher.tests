import sim
import server/scenarios { read_file, run_command, set_disk_fault, wait, write_file }
import ./config { Service }
import ./ship {
  delete, move, on_ship, rescued, rotate, saved_log, start_watcher, start_web, web_service,
}

with scenarios

test "lines are rescued from a renamed or deleted log, and not from a live one" {
  on_ship([web_service()], scene: () => {
    web = start_web()
    _ = start_watcher()
    web.write("live\n")
    wait(1s)
    if each(true, false) { rotate() } else { delete("/log/web.log") }
    web.write("one\ntw")
    wait(2s)
    expect rescued() == ["one\n"]
    web.write("o\n")
    wait(1s)
    expect rescued() == ["one\ntwo\n"]
  })
}

test "each generation of a log has a rescue file of its own" {
  on_ship([web_service()], scene: () => {
    first = start_web()
    _ = start_watcher()
    rotate()
    second = start_web(101)
    wait(1s)
    rotate(generation: 2)
    second.write("second\n")
    first.write("first\n")
    wait(2s)
    expect rescued() == ["first\n", "second\n"] and read_file("/log/web.log") == ""
  })
}

test "a log that's truncated in place strands nothing" {
  on_ship([web_service()], scene: () => {
    web = start_web()
    _ = start_watcher()
    write_file("/log/web.log", "")
    web.write("after\n")
    wait(5s)
    expect rescued().is_empty()
  })
}

test "a rotation that's undone ends the rescue" {
  on_ship([web_service()], scene: () => {
    web = start_web()
    _ = start_watcher()
    rotate()
    web.write("stranded\n")
    wait(2s)
    move("/log/web.log.1", "/log/web.log")
    web.write("live\n")
    wait(2s)
    expect rescued() == ["stranded\n"]
  })
}

test "the last lines are rescued before the watcher stops" {
  on_ship([web_service()], scene: () => {
    web = start_web()
    watcher = start_watcher()
    rotate()
    web.write("last\n")
    watcher.signal(:term)
    expect watcher.wait_for_exit(1s) == 0 and rescued() == ["last\n"]
  })
}

test "lines wait for a full disk, and the trouble is logged once" {
  on_ship([web_service()], scene: () => {
    web = start_web()
    watcher = start_watcher()
    rotate()
    web.write("one\n")
    set_disk_fault(:full)
    wait(20s)
    set_disk_fault(:ok)
    wait(2s)
    expect rescued() == ["one\n"] and watcher.stderr().count("state: can't be saved") == 1
  })
}

test "a second watcher can't share the state folder" {
  on_ship([web_service()], scene: () => {
    _ = start_watcher()
    second = run_command("watch config.json --state state")
    expect second.exit_code == 2 and second.stderr.contains("another watcher")
  })
}

test "the old file's growth is compared with the new one's" {
  on_ship([web_service()], scene: () => {
    (first, second) = (start_web(100), start_web(101))
    _ = start_watcher()
    rotate()
    wait(20s)
    expect saved_log().retired[0].standing == :quiet

    first.write("one\n")
    wait(1s)
    expect saved_log().retired[0].standing == :left_behind

    second.open("/log/web.log")
    second.write("new\n")
    wait(1s)
    expect saved_log().retired[0].standing == :partly_switched

    first.write("two\nunfinished")
    first.open("/log/web.log")
    wait(11s)
    expect saved_log().retired.is_empty() and saved_log().past[0].standing == :switched
    expect rescued() == ["one\ntwo\n"]
  })
}

test "a file is held for as long as a quiet writer has it open" {
  on_ship([web_service()], scene: () => {
    web = start_web()
    _ = start_watcher()
    delete("/log/web.log")
    wait(6m)
    web.write("at last\n")
    web.close()
    wait(11s)
    expect rescued() == ["at last\n"] and saved_log().past[0].standing == :stopped
  })
}

test "if writers may be hidden, a file is held until it has been quiet for the config's time" {
  on_ship([web_service()], sees_all: false, scene: () => {
    watcher = start_watcher()
    rotate()
    wait(4m)
    expect saved_log().retired.size == 1
    wait(2m)
    expect saved_log().retired.is_empty() and watcher.stderr().count("can't be inspected") == 1
  })
}

test "a line that's written just before the close is rescued, wherever the watcher is in its round" {
  on_ship([web_service(grace: 1s)], scene: () => {
    web = start_web()
    _ = start_watcher()
    delete("/log/web.log")
    wait(5m + 5s)

    operation = each(1..=40)
    (_, last_line) = sim.pause_at_file_operation(
      operation,
      1m,
      () => wait(20s),
      _ => {
        web.write("last\n")
        web.close()
      },
    )

    wait(11s)
    expect last_line is not none and saved_log().retired.is_empty() and rescued() == ["last\n"]
  })
}

test "a successor that's rotated just as it's opened isn't taken for a restored file" {
  on_ship([web_service()], scene: () => {
    web = start_web()
    _ = start_watcher()
    rotate()
    web.open("/log/web.log")
    (_, rotation) =
      sim.pause_at_file_operation(each(1..=15), 1m, () => wait(5s), _ => rotate(generation: 2))

    wait(5s)
    expect rotation is not none and saved_log().past.all(old => old.standing is not :restored)
  })
}

test "two names for one file don't have its lines rescued twice" {
  on_ship([Service { name: "web", logs: ["/log/web.log", "/log//web.log"] }], scene: () => {
    web = start_web()
    watcher = start_watcher()
    rotate()
    web.write("one\n")
    wait(2s)
    expect rescued() == ["one\n"] and watcher.stderr().contains("the same file as another log")
  })
}

test "a writer's last line doesn't pass for a hidden one's, wherever the watcher is in its round" {
  on_ship([web_service()], sees_all: false, scene: () => {
    web = start_web()
    _ = start_watcher()
    rotate()
    wait(15s)
    (_, last_line) = sim.pause_at_file_operation(
      each(1..=60),
      1m,
      () => wait(20s),
      _ => {
        web.write("last\n")
        web.close()
      },
    )

    wait(11s)
    expect last_line is not none and saved_log().retired[0].standing == :stopped
  })
}
