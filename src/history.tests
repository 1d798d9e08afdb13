// These run the watcher on files that it has to find. Only test/finds.py can find deleted ones.
import server/scenarios { power_loss, wait, write_file }
import ./ship {
  Descriptor, delete, expect_report, keep_writing, move, reload, rescued, restart, restart_watcher,
  results, rotate, rotations, saved_log, saved_state, set_mode, start_watcher, start_web,
  with_pid_file, with_watcher_down,
}

with scenarios

fn on_web(scene: fn()) {
  with_pid_file([reload, restart], sees_all: true, scene: scene)
}

test "a file that's found gets its grace and its remedies, as a retired one does" {
  on_web(() => {
    web = start_web()
    rotate()
    web.write("unfinished ")
    _ = start_watcher()
    keep_writing([web], 9)
    expect Exec.calls.is_empty()
    keep_writing([web], 2)
    expect_report(1, ["web: left behind", "\n    found 2027-", "7 earlier bytes not rescued"])
    web.open("/log/web.log")
    wait(15s)
    expect results() == ["switched, reload: worked"] and saved_log().retired.is_empty()
    expect rescued() == ["unfinished " + "line\n".repeat(11)]
    expect_report(0, ["web: ok"])
  })
}

test "what the old file and the log already hold is neither growth nor use" {
  on_web(() => {
    web = start_web()
    rotate()
    web.write("stranded\n")
    write_file("/log/web.log", "a header\n")
    _ = start_watcher()
    expect results() == ["quiet"]
    wait(5m)
    expect results() == ["quiet"] and Exec.calls.is_empty() and rescued().is_empty()
  })
}

test "a file is found within 30 polls, whenever it's opened" {
  on_web(() => {
    _ = start_watcher()
    wait(1s * each(0..30))
    Descriptor { pid: 101 }.open("/log/web.log.7")
    wait(30s)
    expect rotations().map(episode => episode.was_found) == [true]
  })
}

test "a log that's rotated just before a search is retired, and not found as well" {
  on_web(() => {
    web = start_web()
    _ = start_watcher()
    wait(1s * each(21..27))
    rotate()
    web.write("one\n")
    wait(1m)
    expect rotations().map(episode => episode.was_found) == [false] and rescued() == ["one\n"]
  })
}

test "a found file that can't be opened needs attention, until it can" {
  on_web(() => {
    web = start_web()
    rotate()
    set_mode("/log/web.log.1", 0o200)
    _ = start_watcher()
    expect_report(1, ["web: in trouble", "can't take up /log/web.log.1"])
    set_mode("/log/web.log.1", 0o600)
    wait(30s)
    expect_report(0, ["web: quiet"])
    web.write("one\n")
    wait(2s)
    expect rescued() == ["one\n"]
  })
}

test "a file that was let go and is opened again goes on from where its rescue stopped" {
  on_web(() => {
    web = start_web()
    _ = start_watcher()
    rotate()
    keep_writing([web], 13)
    web.write("unfinished ")
    web.open("/log/web.log")
    wait(15s)
    expect saved_log().retired.is_empty()

    late = Descriptor { ..web, number: web.number + 1 }
    late.open("/log/web.log.1")
    late.write("late\n")
    wait(30s)
    expect rescued() == ["line\n".repeat(13) + "unfinished late\n"]
    expect results() == ["switched, reload: worked", "partly switched"]
    expect rotations().map(old => (old.progress.lines, old.passed_over)) == [(13, 0), (1, 0)]
  })
}

test "so does one that was lost track of, without repeating the lines of a torn batch" {
  on_web(() => {
    web = start_web()
    watcher = start_watcher()
    was_retired = each(false, true)
    if was_retired { rotate() }
    web.write("one\ntw")
    wait(31s)
    _ = with_watcher_down(watcher, meanwhile: () => {
      web.write("o\nthree\n")
      if saved_log().retired.first()?.rescue_name is some(name) {
        write_file("state/rescued/{name}", "one\ntwo\nthr")
      }

      web.close()
      move(if was_retired { "/log/web.log.1" } else { "/log/web.log" }, "/away")
    })

    expect rotations()[0].standing == :lost

    move("/away", "/log/web.log.2")
    web.open("/log/web.log.2")
    wait(30s)
    expect rescued() == [if was_retired { "one\ntwo\nthree\n" } else { "two\nthree\n" }]
  })
}

// `search` passes the time in which the file is found.
fn find_again_and_crash(search: fn()) {
  on_web(() => {
    web = start_web()
    watcher = start_watcher()
    rotate()
    web.write("one\n")
    web.open("/log/web.log")
    wait(22s)
    expect saved_log().retired.is_empty()
    web.open("/log/web.log.1")
    web.write("two\nthr")
    search()
    web.write("ee\n")
    wait(2s)
    _ = with_watcher_down(watcher, meanwhile: () => web.write("four\n"))
    wait(2s)
    power_loss()
    expect rescued() == ["one\ntwo\nthree\nfour\n"]
  })
}

test "whatever fails as a file is found again, each line is rescued once and in order" {
  find_again_and_crash(() => simulate(() => wait(4s)))
}

test "a descriptor that can't be looked at isn't taken for a deleted file's" {
  find_again_and_crash(() => {
    simulate(replay: "error(FileInfo.stat, 5, failed(other))", () => wait(4s))
  })
}

test "a file that has left the report is found like a new one, and remembered until it's gone" {
  on_web(() => {
    web = start_web()
    watcher = start_watcher()
    for generation in 1..=12 {
      rotate(generation: generation)
      if generation == 1 { web.write("one\n") }
      web.open("/log/web.log")
      wait(15s)
    }

    _ = restart_watcher(watcher)
    expect saved_state().unlisted.map(old => old.progress.lines) == [1]

    web.open("/log/web.log.1")
    web.write("two\n")
    wait(30s)
    web.write("three\n")
    web.open("/log/web.log")
    wait(15s)
    expect rescued() == ["one\nthree\n"] and rotations().last()?.passed_over == 4

    delete("/log/web.log.1")
    wait(1m)
    expect saved_state().unlisted.is_empty()
  })
}
