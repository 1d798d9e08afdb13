# Notes

## Open questions
None.

## Rules that must always hold
1. Each complete stranded line is rescued once, in its file's order, even if the watcher is killed, the
   disk fills up or the file is found again.
2. A service that is merely quiet is never signaled or restarted, even over its limit. Nor is one that's
   seen to be on the new file alone, whatever others write to the old one.
3. A stronger remedy is used only if the old file kept growing after the gentler one had its time.
4. However many signals are due, none goes to a process that has nothing to do with the old file.
5. The watcher never changes a log, and lets go of an old file once its writers are gone and its
   lines are safe.
6. The report never says that a remedy worked unless the service moved to the new file, nor for a file
   that was seen growing after the remedy's wait.
7. A service that a remedy has silenced needs attention until its log is written to again, or it's seen
   with that log open for writing and has written to another of its logs since.
8. Later rotations and their remedies never change the result of a rotation that has switched.
9. Nothing but an old file of a configured log is ever found. A service's other files are never
   copied, and never bring on a remedy.
10. `scan` changes nothing and signals nobody.
11. A `deleted_limit` never changes which lines are rescued. A file that still has a name, or has never
    been over the limit, gets its whole grace.
12. A command's timeout never stops the service.

README.md's limits give the open bugs against these, and say when the service can't be told from a
stranger or from its command.

## Other rules

### Rescue
- A line counts as stranded if it was completed after the watcher last saw the file under the log's
  name, or after its last save if it was down. So a few lines from just before a rotation may be rescued
  too. Zero bytes at a line's start may be dropped, since they can't be told from a hole.
- Lines are rescued from a service that has no remedies, or none left. They never go into the new log,
  where they would look like growth.
- If the state folder's disk is full, remedies go on, but a deleted log stays open, and so keeps its
  space, until its lines have been rescued.
- A log that's truncated in place (copytruncate) hasn't been retired.
- A retired file whose first 256 bytes change counts as emptied, and is read from the top again. One
  that shrinks and keeps them counts as only cut short. If they only turn to zeros, and it hasn't
  shrunk, it has gained a hole, and the rescue goes on from where it was.
- Rescue files are private to the watcher's user, and are never removed. One that's taken away starts
  again with the next line. After a crash its last lines may be cut off and written again.

### Who has a file open
- /proc is searched every five polls, and only descriptors that are open for writing count. A file is
  closed once two searches in a row have found no writer, with no growth between them. So one whose
  writer is on another machine, or outside the watcher's pid namespace, is only held while it keeps
  growing. Lines that come before the first search to find a writer gone are put down to that writer.
- Where some process is hidden, the report doesn't wait for `hold` once every writer that was seen has
  closed the file, and it hasn't grown since. It does if no writer was ever seen, if the file grows with
  none in sight, or if a writer that was seen can no longer be inspected and hasn't ended.
- A service is its pid file's process and that one's descendants. It has left an old file if it's on any
  newer one alone, even one that has been rotated too. This is checked when a remedy is due, and the
  file's grace then starts over. Its lines are still rescued.

### Remedies
- Only growth that the watcher saw after the grace or the wait had ended calls for a remedy.
- A service has one remedy at a time, and it counts for all the retired files that it hasn't left. A
  file that's retired later starts again with the gentlest. A remedy that fails still gets its wait, and
  then counts as tried. After the last, nothing more is tried for that file.
- A command shares the watcher's output, and goes on if the watcher stops. One that times out gets
  SIGTERM, and SIGKILL 2 s later. If the pid file has come to name another process meanwhile, it gets
  SIGKILL at once, which it can't pass on to the service. One that has become the service still counts
  as timed out, and its wait begins.
- The limit is on the whole size of each deleted file that the watcher holds. Going over it ends the
  file's grace, unless the service is seen to have left it, or has no remedies. The growth that took it
  over doesn't call for a remedy, and the grace doesn't come back if it shrinks, short of a restart.
- A service that closes an over-limit file before any remedy still has its whole grace to open the new
  one. After a remedy it only has the wait. The file is then let go as usual if its writers were seen to
  close it, and otherwise it's held to the end of the grace, unless it has switched.

### The report
- Once a service has been seen on an old file and has had a remedy, it has only switched if it's seen
  on a newer one, or can no longer be inspected. If two searches in a row find it on neither, it has
  stopped, whoever else has them open. If it goes missing, or the new file's writers all go, before the
  rotation is shown as switched, what was written there so far is neither a switch nor a sign of life.
- The last remedy gets the credit for a switch, however late, unless it failed, the old file grew
  after its wait, or the service was left stopped after it. It makes no difference that the file has
  grace left, or that the watcher was restarted once the wait was over.
- A switched rotation keeps its standing and its remedies unless that same file grows or is opened for
  writing again. That holds even if the file vanishes or gets the log's name again, or its remedy's
  command then fails.
- A service has reopened only some of its logs while one old file is left behind, or is quiet and seen
  open in the service, and another log has switched since that file was retired. A log switched when the
  watcher first showed it so, which can be two searches of /proc after the service reopened it.
- "Stopped writing" is an alarm on one log, and only a remedy that counted for that log can raise it.
  - **It's raised** if, with no write to the log since the remedy, the rotation is stopped, lost or
    restored. A lost one is spared if the log has a writer when the watcher starts, and a restored one if
    it still has a writer once the remedy's time is up. A stranger doesn't count there, if the service is
    seen to be missing.
  - **It's also raised,** even after a switch, if the pid file's process is gone when a command's wait
    ends, and none of the service's logs was written to during that wait. A pid file that can't be read
    counts as gone. The command loses its credit, except for a rotation that had switched.
  - **It ends** as rule 7 says, or when the service opens the new log during the remedy's wait. A write
    to another log only counts once the alarm has been raised, so a dying service's last lines don't.
  - **A write** is anyone's, to the file that has a log's name, or to an old file if it may have come just
    before the rotation. What a new log starts with only counts once the remedy's wait is over. What a
    restored file already held doesn't count, as long as its rotation is still in the report.
- The report keeps ten finished rotations for each log, besides those whose files are still held,
  and forgets those with no remedy first, and those that raise an alarm last.

### Restarts of the watcher
- A restart looks for a file under the log's name, among writers' descriptors, and in the log's folder
  and those that its links lead to. Anywhere else, it's "lost track", until a search finds it. If one
  of those places is there and can't be read, the watcher exits with 2, and forgets nothing.
- Each grace and wait starts over, and all of a service's files wait for the remedies of any that's still
  held. A command whose end was never seen gets its timeout too, at every restart, until the file has
  outlasted it. The look for the service after a command still comes after that timeout and wait, even if
  the file has outlasted it or the rotation has ended.
- A remedy whose signal or command has changed in the config counts as not tried, and a log that has
  left the config leaves the report. A remedy that the watcher was killed before saving is forgotten,
  and raises no alarm.

### Finding files
- Each link that a log's name leads through counts with its own folder and name, as a pair. A file that
  a log's name leads to is never an old file.
- Of the logs whose conditions a file meets, including who has it open, it goes to the one with the
  longest name, and then the first in the config.
- A line that's unfinished when its file is found is always rescued whole.
- A deleted file's folder is the one that its writer sees, so a container's /var/log isn't the host's.
- Of the files that one search finds, those that the service has open count as the newer.
- A log whose name can't be looked up counts as one whose folder can't be listed. Only deleted files are
  then found, since any other might be that log.
- `scan` shows a path with the links in its folder resolved, and a file with several names once. It can't
  learn deleted files' names at all if some are open and `readlink` names none of them, or if /proc shows
  no process. Failing to name only some is a warning, and so is a hidden process.
- A file that the report lists and that's found again gets a second entry, and starts with the gentlest
  remedy. Its first entry stays as it was, and its rescue goes on from where it stopped, in the same file.
- One that has left the report is found like a new one, but never from before where its rescue stopped.
  That's only remembered while it's open for writing, or has an old file's name. If it's put away closed,
  and then brought back, opened and deleted between two searches, it's taken for a new file.
