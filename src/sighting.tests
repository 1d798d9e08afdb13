// Other programs use a service's old and new files, while the service gets a remedy.
import server/scenarios { wait }
import ./ship {
  Descriptor, append_note, expect_report, keep_writing, restart, results, rotate, start_watcher,
  start_web, with_pid_file,
}

with scenarios

// Returns as the remedy starts.
fn with_remedy_begun(scene: fn(Descriptor)) {
  with_pid_file([restart], sees_all: each(false, true), scene: () => {
    web = start_web()
    _ = start_watcher()
    rotate()
    keep_writing([web], 12)
    expect Exec.calls.size == 1
    scene(web)
  })
}

test "a remedy that kills the service hasn't worked, though a stranger has the new log open" {
  with_remedy_begun(web => {
    _ = start_web(200)
    web.close()
    wait(1m)
    expect results() == ["stopped, restart: no switch seen"]
    expect_report(1, ["web: stopped writing"])
  })
}

test "nor has one whose new process only logs why it can't start" {
  with_remedy_begun(web => {
    web.close()
    wait(6s)
    append_note("/log/web.log")
    wait(1m)
    expect results() == ["stopped, restart: no switch seen"]
  })
}
