import system
import unix { Machine }
import server/scenarios { main_host, power_loss, read_file, run_command, wait, write_file }
import ./ship {
  Descriptor, between_watchers, delete, make_link, move, on_ship, rescued, rotate, saved_log,
  saved_state, service, start_watcher, start_web, web_service, with_watcher_down,
}

with scenarios

test "a rescue goes on after a restart, with the lines that came meanwhile" {
  on_ship([web_service()], scene: () => {
    web = start_web()
    watcher = start_watcher()
    rotate()
    if each(false, true) { delete("/log/web.log.1") }
    web.write("one\ntw")
    wait(2s)
    _ = with_watcher_down(watcher, each(:term, :kill), () => {
      wait(1s)
      web.write("o\n")
    })

    expect rescued() == ["one\ntwo\n"]
  })
}

test "a rotation while the watcher was down is caught up on, even if the writer has gone" {
  on_ship([web_service()], scene: () => {
    web = start_web()
    between_watchers(() => {
      rotate()
      web.write("one\n")
      web.close()
    })

    expect rescued() == ["one\n"]
  })
}

test "a file that vanished while the watcher was down is reported, and its rescued lines stay" {
  on_ship([web_service()], scene: () => {
    web = start_web()
    watcher = start_watcher()
    delete("/log/web.log")
    web.write("one\n")
    wait(2s)
    _ = with_watcher_down(watcher, meanwhile: () => {
      web.close()

      // The watcher was in the middle of a batch.
      name = saved_log().retired[0].rescue_name else panic("a held file has one")
      write_file("state/rescued/{name}", "one\ntwo\nthr")
    })

    expect saved_log().past[0].standing == :lost and rescued() == ["one\ntwo\n"]
  })
}

test "one log's broken path doesn't keep a restarted watcher from the others" {
  on_ship([web_service(), service("mail", "/mail/mail.log")], scene: () => {
    write_file("/mail/mail.log", "before\n")
    web = start_web()
    between_watchers(() => {
      if each(false, true) {
        delete("/mail")
        write_file("/mail", "")
      } else {
        delete("/mail/mail.log")
        make_link("/mail/mail.log", "/mail/mail.log")
      }

      rotate()
      web.write("one\n")
    })

    expect rescued() == ["one\n"]
  })
}

test "a log that's named by a link is caught up on too, in the folder that it leads to" {
  on_ship([service("web", "/links/current")], scene: () => {
    write_file("/links/other", "")
    make_link("/log/web.log", "/links/current")
    web = start_web()
    between_watchers(() => {
      rotate()
      web.write("one\n")
      web.close()
    })

    expect rescued() == ["one\n"]
  })
}

// The ways in which a config can name /log/web.log, and what may take that name after a rotation.
const names = [
  "/log/web.log", "/links/absolute", "/links/relative", "/links/chained", "/alias/web.log",
]

type Successor = nothing | file | folder | broken_link | circular_link

test "a file that's renamed in its folder is found again, whatever names or succeeds the log" {
  (name, successor, has_writer) =
    (names[each(0..names.size)], each(Successor.all), each(false, true))
  on_ship([service("web", system.any_path(name))], scene: () => {
    write_file("/links/other", "")
    make_link("/log/web.log", "/links/absolute")
    make_link("../log/web.log", "/links/relative")
    make_link("relative", "/links/chained")
    make_link("/log", "/alias")
    web = start_web()
    between_watchers(() => {
      move("/log/web.log", "/log/web.log.1")
      match successor {
        :nothing => {}
        :file => write_file("/log/web.log", "")
        :folder => write_file("/log/web.log/inside", "")
        :broken_link => make_link("/nowhere/web.log", "/log/web.log")
        :circular_link => make_link("web.log", "/log/web.log")
      }

      web.write("one\n")
      if not has_writer { web.close() }
    })

    expect rescued() == ["one\n"]
  })
}

test "a damaged state file stops the watcher, and is left alone" {
  on_ship([web_service()], scene: () => {
    write_file("state/state.json", "[1")
    result = run_command("watch config.json --state state")
    expect result.exit_code == 2 and result.stderr.contains("damaged")
    expect read_file("state/state.json") == "[1"
  })
}

test "whatever fails, each stranded line is rescued once and in order" {
  on_ship([web_service()], scene: () => {
    web = start_web()
    watcher = start_watcher()
    rotate()
    if each(false, true) { delete("/log/web.log.1") }
    web.write("one\ntwo\nthr")

    // The service writes outside the simulation, so that only the watcher meets faults.
    simulate(() => wait(3s))
    web.write("ee\nfour\n")
    wait(2s)
    _ = with_watcher_down(watcher, meanwhile: () => web.write("five\n"))
    wait(2s)
    power_loss()
    expect rescued() == ["one\ntwo\nthree\nfour\nfive\n"]
  })
}

// How each of many services names its log, which is in one folder with all the others.
type Naming = directly | by_a_link | by_a_linked_folder

// What becomes of each one's file while the watcher is down.
type Fate = stays | renamed | renamed_and_closed | removed

fn Naming.log_name(self, number: Int) -> Path {
  match self {
    :directly => "/log/{number}.log"
    :by_a_link => "/{number}/current"
    :by_a_linked_folder => "/{number}/logs/{number}.log"
  }
}

fn set_up_service(naming: Naming, number: Int) {
  write_file("/log/{number}.log", "before\n")
  write_file("/{number}/pid", "{100 + number}\n")
  match naming {
    :directly => {}
    :by_a_link => make_link(system.any_path("../log/{number}.log"), "/{number}/current")
    :by_a_linked_folder => make_link("/log", "/{number}/logs")
  }

  Descriptor { pid: 100 + number }.open("/log/{number}.log")
}

test "a restart's work is in proportion to the services, however their logs share a folder" {
  (naming, fate, count) = (each(Naming.all), each(Fate.all), 30)
  services = List.filled_by(count, number => {
    service("s{number}", naming.log_name(number), "/{number}/pid")
  })

  on_ship(services, scene: () => {
    for number in 0..count { set_up_service(naming, number) }
    var listings = 0, lookups = 0
    between_watchers(() => {
      for number in 0..count {
        if fate is not :stays { rotate("/log/{number}.log") }
        if fate is :renamed_and_closed | :removed { Descriptor { pid: 100 + number }.close() }
        if fate is :removed { delete("/log/{number}.log.1") }
      }

      (listings, lookups) = (entries_listed(), Machine.process.calls.size)
    })

    // Each service has two files in /log and two in its own folder, and /log has web.log too.
    expect entries_listed() - listings <= 4 * count + 1
    expect Machine.process.calls.size - lookups <= 10 * count
    lost = saved_state().logs.count(log => log.past.any(old => old.standing is :lost))
    expect lost == if fate is :removed { count } else { 0 }
  })
}

// Returns how many files have been looked up by listing their folder.
fn entries_listed() -> Int {
  Fs.list_with_stat.calls.sum(call => if call.result is :ok(entries) { entries.size } else { 0 })
}
