import ./report

fn first_version_episode(minute: Int, size: Int, attempts: Str) -> Text {
  `{"file":{"device":1,"inode":2,"created":null},"rescue_name":"web","standing":"stopped",`
    + `"retired_at":"2027-01-08T10:0`
    + "{minute}"
    + `:00Z","ended_at":"2027-01-08T10:0`
    + "{minute}"
    + `:50Z",`
    + `"progress":{"extent":{"size":`
    + "{size}"
    + `},"offset":0},"attempts":[`
    + attempts
    + "]}"
}

// A remedy stopped the service at 10:00. Returns the silence that the rotation is read with.
fn upgraded_silence(later_size: Int?, last_growth: Str) -> Silence {
  attempt = `{"step":0,"remedy":"SIGTERM","at":"2027-01-08T10:00:30Z","is_running":false}`
  var past: List<Text> = [first_version_episode(0, 99, attempt)]
  if later_size is some(size) { past.push(first_version_episode(5, size, "")) }
  live =
    `{"file":{"device":1,"inode":3,"created":null},"extent":{},"last_growth":` + last_growth + "}"
  text =
    `{"saved_at":"2027-01-08T11:00:00Z","poll":1000,"logs":[{"service":"web","path":"/web.log",`
      + `"live":`
      + live
      + `,"past":[`
      + past.join(",")
      + "]}]}"
  json.decode_saved<State>(text).logs[0].past[0].silence
}

test "a first-version state is silenced unless it shows a write since the remedy" {
  expect upgraded_silence(none, "null") == :confirmed
  expect upgraded_silence(none, `"2027-01-08T10:00:20Z"`) == :confirmed
  expect upgraded_silence(0, "null") == :confirmed
  expect upgraded_silence(none, `"2027-01-08T10:30:00Z"`) == :absent
  expect upgraded_silence(7, "null") == :absent
}

test "a state from before vigils and switch times opens, and its entries read as they did" {
  attempt = `{"step":0,"remedy":"reload","at":"2027-01-09T10:00:30Z","is_running":true,`
    + `"is_end_unseen":false,"was_outlasted":false}`
  episode = `{"file":{"device":1,"inode":2,"created":5},"retired_at":"2027-01-09T10:00:00Z",`
    + `"rescue_name":"web","progress":{"extent":{"size":0},"offset":0},"standing":"switched",`
    + `"sighting":"present","is_vacated":true,"silence":"absent","was_left_stopped":false,`
    + `"ended_at":"2027-01-09T10:00:40Z","attempts":[`
    + attempt
    + "]}"
  text = `{"saved_at":"2027-01-09T11:00:00Z","poll":1000,"unlisted":[],"logs":[{"stet_version":2,`
    + `"service":"web","path":"/web.log","retired":[],"past":[`
    + episode
    + "]}]}"
  old = json.decode_saved<State>(text).logs[0].past[0]
  expect report.verdict(old, 0) is :worked and not old.attempts[0].is_under_vigil
}
