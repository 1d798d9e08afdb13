// The simulated disk can't show a deleted file in /proc, so test/finds.py tries those.
import system
import unix { Machine, ProcessInfo }
import server/scenarios { CommandResult, main_host, run_command, write_file }
import ./config { Name }
import ./ship {
  Descriptor, delete, exists, expect_report, make_link, move, on_disk, rotate, service, set_mode,
  start_watcher, start_web, with_processes,
}

with scenarios

// Each service has the web service's pid file.
fn with_logs(logs: [(Name, Path)], scene: fn()) {
  with_processes(logs.map(((name, log)) => service(name, log, "/web.pid")), scene: scene)
}

fn on_web(scene: fn()) { with_logs([("web", "/log/web.log")], scene) }

fn on_mail_and_web(scene: fn()) {
  with_logs([("mail", "/mail/mail.log"), ("web", "/log/web.log")], scene)
}

fn scan() -> CommandResult { run_command("scan config.json") }

const nothing = CommandResult { stdout: "nothing left behind\n" }

fn listing(lines: [Str]) -> CommandResult {
  CommandResult { exit_code: 1, stdout: lines.join("\n") + "\n" }
}

test "scan lists a renamed log that the service has open, with all its writers" {
  on_web(() => {
    (_, worker, _) = (start_web(1000), start_web(101), start_web(57))
    expect scan() == nothing
    rotate()
    worker.write("x".repeat(1193))
    expect scan() == listing(["web: /log/web.log.1: 1200 bytes, open in pid 57, 101, 1000"])
    expect not exists("state")

    worker.close()
    expect scan() == nothing
  })
}

test "a service's other files aren't listed" {
  on_web(() => {
    write_file("/elsewhere/data", "")
    make_link("/elsewhere/data", "/log/web.log.2")
    others: [Path] = [
      "/log/web.log.lock",
      "/log/web.log.1.gz",
      "/log/web.log2",
      "/elsewhere/web.log.1",
      "/elsewhere/data",
      "/log/web.log (deleted)",
    ]

    for number, path in others { Descriptor { pid: 100, number }.open(path) }
    expect scan() == nothing
  })
}

test "nor is a file that has any log's name, even through a link" {
  other: Path = each("/log/web.log.1", "/current")
  with_logs([("web", "/log/web.log"), ("mail", other)], () => {
    _ = start_web()
    rotate()
    make_link("/log/web.log.1", "/current")
    expect scan() == nothing
  })
}

test "a link's target counts with its own folder and name, and so does the link" {
  with_logs([("web", "/links/current")], () => {
    write_file("/links/other", "")
    make_link("/log", "/alias")
    make_link("../alias/web.log", "/links/current")
    _ = start_web()
    move("/log/web.log", "/log/web.log.1")
    others: [Path] = ["/links/current.1", "/links/web.log.1", "/log/current.1"]
    for number, path in others { Descriptor { pid: 101, number }.open(path) }
    expect scan() == listing([
      "web: /links/current.1: 0 bytes, open in pid 101",
      "web: /log/web.log.1: 7 bytes, open in pid 100",
    ])
  })
}

test "a hidden process is only a warning, and a log that can't be looked up is an error" {
  on_mail_and_web(() => {
    _ = start_web()
    rotate()
    write_file("/mail/mail.log", "")
    delete("/proc/1")
    result = scan()
    expect result.exit_code == 1 and result.stderr.contains("some processes can't be inspected")

    // The mail log could be a link to the web log's old file.
    main_host().edit_disk(disk => disk.denied.push("/mail/mail.log"))
    unsure = scan()
    expect unsure.stdout == "" and unsure.exit_code == 2
    expect unsure.stderr.contains("/mail/mail.log")
  })
}

test "a folder that can't be listed makes scan exit with 2, after it has listed the rest" {
  on_mail_and_web(() => {
    web = start_web()
    rotate()
    found = listing(["web: /log/web.log.1: 7 bytes, open in pid 100"])
    expect scan() == found  // A folder that doesn't exist is no problem.

    write_file("/mail/mail.log", "")
    set_mode("/mail", 0o300)
    partial = scan()
    expect partial == CommandResult { ..found, exit_code: 2, stderr: partial.stderr }
    expect partial.stderr.contains("can't search /mail: ")

    web.close()
    expect scan() == CommandResult { exit_code: 2, stderr: partial.stderr }

    // For the watcher, it's only a warning.
    watcher = start_watcher()
    expect watcher.stderr().contains("search: can't search /mail: ")
    expect_report(0, ["mail: ok", "web: ok"])
  })
}

test "scan exits with 2 if there's no /proc to learn any file's name from" {
  on_web(() => {
    delete(each("/proc", "/proc/1"))
    result = scan()
    expect result.exit_code == 2 and result.stdout == "" and result.stderr.contains("/proc")
  })
}

test "scan refuses a bad config" {
  on_web(() => {
    write_file("config.json", `{"services":[]}`)
    expect scan().exit_code == 2
  })
}

table Stem | text: Str {
  short    | "x"
  numbered | "x.1"
  dated    | "x.1-2"
}

table Ending | text: Str {
  bare       | ""
  number     | ".1"
  date       | "-2_3"
  digit      | "2"
  packed     | ".1.gz"
}

// Each of the first two is a service's main process.
table Opener | pid: Int {
  web        | 100
  mail       | 200
  web_worker | 101
  stranger   | 300
}

data Drawn { stem: Stem, ending: Ending, opener: Opener }
type Files = List<Drawn> where it.size <= 6

// README.md's rule for an old file's name, as a person would apply it to these few names.
fn is_named_for(name: Str, log: Stem) -> Bool {
  rest = name.strip_prefix(log.text) else return false
  rest.size >= 2 and not rest[0].is_digit() and not rest.contains("gz")
}

test "scan lists exactly the old files, each under the right log" (
  first: Stem,
  second: Stem,
  files: Files,
) {
  services = [
    service("web", "/log/{first.text}", "/web.pid"),
    service("mail", system.any_path("/log//{second.text}"), "/mail.pid"),
  ]

  with_processes(services, scene: () => {
    Machine.processes[200] = ProcessInfo { name: "mail", parent: 1, memory: none, start_time: 7 }
    write_file("/mail.pid", "200\n")
    var openers = Map<Text, List<Int>>()
    for number, file in files {
      name = "{file.stem.text}{file.ending.text}"
      Descriptor { pid: file.opener.pid, number }.open("/log/{name}")
      openers.get_or_insert(name, []).push_unique(file.opener.pid)
    }

    var web = "", mail = ""
    for name in openers.keys().sorted() {
      if name == first.text or name == second.text { continue }
      pids = (openers.get(name) else panic("it's a key")).sorted()
      is_webs = is_named_for(name, first) and (pids.has(100) or pids.has(101))
      is_mails = is_named_for(name, second) and pids.has(200)
      line = "/log/{name}: 0 bytes, open in pid {pids.map(pid => "{pid}").join(", ")}\n"
      if is_mails and (not is_webs or second.text.size > first.text.size) {
        mail += "mail: {line}"
      } else if is_webs {
        web += "web: {line}"
      }
    }

    expected = web + mail
    expect scan()
      == if expected == "" { nothing } else { CommandResult { exit_code: 1, stdout: expected } }
  })
}

test "a folder is told by what it is, and not by the path that a container gives it" {
  on_web(() => {
    write_file("/proc/100/root/log/other", "")
    make_link("../../../log", "/proc/100/root/mounted")
    place = Place { service: "", pid_file: none, log: "", rank: 0, folder: "/log", name: "" }
    paths: [(Int, Str)] = [(100, "/log"), (100, "/mounted"), (100, "/gone"), (101, "/log")]
    answers = on_disk(() => paths.map(((pid, path)) => place.is_folder_of(pid, path)))
    expect answers == [false, true, false, true]
  })
}
