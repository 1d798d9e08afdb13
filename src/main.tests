// These tests run the real main on a simulated machine.
import server/scenarios { CommandResult, run_command }

fn check_services(services: Str) -> CommandResult {
  var result = CommandResult {}
  config = `{"services":[` + services + "]}"
  scenarios.run(main, autostart: false, files: [("config.json", config)], () => {
    result = run_command("check config.json")
  })

  result
}

test "check shows each service's logs and remedies" with scenarios {
  service = `{"name":"web","logs":["/log/web.log"],"pid_file":"/run/web.pid","remedies":[`
    + `{"signal":"usr1","wait":"10s"},{"run":["restart","web"]}]}`
  expected = """
    web: has 30s to switch by itself
      log /log/web.log
      remedy 1: SIGUSR1, then wait 10s
      remedy 2: restart web, then wait 30s

    """
  expect check_services(service) == CommandResult { stdout: expected }
}

test "check shows a backlog that's set" with scenarios {
  size = each(0, 1200, Int.max_value())
  result = check_services(`{"name":"a","logs":["/a"],"backlog":` + "{size}" + "}")
  expect result.exit_code == 0 and result.stdout.contains("\n  backlog {size} bytes\n")
}

test "check shows a deleted limit that's set, after the logs and the backlog" with scenarios {
  (limit, shown) = each((1000, "1000 bytes"), (1, "1 byte"), (0, "0 bytes"))
  service = `{"name":"a","deleted_limit":`
    + "{limit}"
    + `,"logs":["/a"],"backlog":5,"remedies":[{"run":["restart"]}]}`
  expected = """
    a: has 30s to switch by itself
      log /a
      backlog 5 bytes
      deleted limit {shown}
      remedy 1: restart, then wait 30s

    """
  expect check_services(service) == CommandResult { stdout: expected }
}

const bad_configs: [(Str, Str)] = [
  ("", "needs at least one service"),
  (`{"name":"a","logs":[]}`, "needs at least one log"),
  (`{"name":"../a","logs":["/a"]}`, "must be letters"),
  (`{"name":"a","logs":["a.log"]}`, "needs the absolute path"),
  (`{"name":"a","logs":["/a"]},{"name":"a","logs":["/b"]}`, "two services of one name"),
  (`{"name":"a","logs":["/a"]},{"name":"b","logs":["/a"]}`, "lists a log twice"),
  (`{"name":"a","logs":["/a"],"grace":"0s"}`, "must be a time above zero"),
  (`{"name":"a","logs":["/a"],"graze":"5s"}`, "graze"),
  (`{"name":"a","logs":["/a"],"backlog":-1}`, "must be a whole number of bytes"),
  (`{"name":"a","logs":["/a"],"backlog":1.5}`, "backlog"),
  (`{"name":"a","logs":["/a"],"backlog":"1MB"}`, "backlog"),
  (`{"name":"a","logs":["/a"],"deleted_limit":-1}`, "must be a whole number of bytes"),
  (`{"name":"a","logs":["/a"],"deleted_limit":1.5}`, "deleted_limit"),
  (`{"name":"a","logs":["/a"],"deleted_limit":"1MB"}`, "deleted_limit"),
  (`{"name":"a","logs":["/a"],"remedies":[{}]}`, "needs either signal or run"),
  (`{"name":"a","logs":["/a"],"remedies":[{"run":[]}]}`, "needs a program"),
  (`{"name":"a","logs":["/a"],"remedies":[{"signal":"HUP"}]}`, "needs a pid_file"),
  (`{"name":"a","logs":["/a"],"pid_file":"/p","remedies":[{"signal":"HOP"}]}`, "a signal's name"),
]

test "a mistake in the config is refused, with the reason" with scenarios {
  (services, reason) = bad_configs[each(0..bad_configs.size)]
  result = check_services(services)
  expect result.exit_code == 2 and result.stderr.contains(reason)
}
