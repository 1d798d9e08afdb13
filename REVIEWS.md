# Reviews
**Still open:** the first review's bugs 1 and 4, and the second's bugs 2, 5 and 6. The other five have been
fixed. Of the points for the owner, a quiet service over its limit is to get no remedy, and commands that
time out no longer stall the watcher.

## 2027-01-08, at 91bd564
I read the code and ran the built program on real processes, as root, on a machine that hides some
processes. Unless a case says otherwise, service `a` has the log a.log, a pid file, a grace of 1m, a
`deleted_limit` of 1000 and one remedy, SIGHUP with a wait of 700ms. It has written about 2,000 bytes,
and writes a line of 100 bytes to each log every 40ms. The poll is 50ms, the `hold` is 1s, the watcher
is running, and an empty log is made after each rename or deletion.

**Tried, with no bug:** 150 random steps of writes, renames, deletions and kills of the watcher; a stop
during a 500 MB backlog; three remedies with a restart and a command that times out; linked log and
state folders, and a linked pid file; names with a newline, "(deleted)" or bad UTF-8; 1,100 logs; 36,500
archives; the watcher's own output on /dev/full; what a command inherits; odd numbers, times and
commands in the config. **Not tried:** a full disk, another user, a chroot, a container or a network disk.

### Bugs, worst first
**1. Lines written into a preallocated log are lost.** The grace is 500ms, with no limit and no remedies.
- **Input.** The service sizes a.log to 1 MiB with `ftruncate`, maps it, keeps it open and writes 10
  lines, as memory-mapped loggers do. Start the watcher, and delete a.log. The service writes 100 more
  lines over 4 s, cuts the file to what it has written, closes it, and moves to the new a.log.
- **Right answer.** Those 100 lines are rescued, by SPEC.md and rule 1. README.md names no such limit.
- **What it did.** It rescued none, and let the file go. The report said `a: quiet` during the writes,
  and then `a: ok` and `9,900 bytes not rescued`, both with exit 0. With `posix_fallocate` and plain
  writes to a log with no lines yet, it rescued 6 of the 100.

**2. A remedy that did nothing for a file, or killed the service, "worked".** The service also has the
log b.log. Rename that to b.log.1, and delete a.log. SIGHUP comes at once, for a.log.
- **Input A.** SIGHUP only reopens a.log. The service writes 200 more lines to b.log.1 over 8 s, and then
  reopens b.log by itself.
- **Input B.** SIGHUP kills the service. It's started by hand 8 s later, and updates its pid file.
- **Right answer.** Under b.log, "didn't help" for A, and no credit for B. By NOTES.md, a remedy gets none
  if "the old file grew after its wait, or the service had stopped by then".
- **What it did.** Both end with `SIGHUP: worked` under b.log, and exit 0. In B, the same signal rightly
  reads "no switch seen" under a.log. A also goes wrong with two old files of one log, and with no limit
  (a grace of 8s, a.log renamed at 0 s, b.log renamed at 7 s and reopened at 14 s).

**3. Signaling many services stalls the watcher for minutes, and lines are lost meanwhile.** This used the
release build, the default poll, `hold` and wait, and no limit.
- **Input.** 200 services each have a log, 250 open sockets, a grace of 1s and SIGHUP as their remedy.
  Rename all their logs together, as a nightly rotation does. 10 s after the first signal, delete another
  service's log, q.log. A writer opens the new q.log, which is deleted too after 10 s. It writes 40
  lines there over the next 40 s, and closes it.
- **Right answer.** The signals go out within seconds, and the 40 lines are rescued (rule 1). A whole
  `scan` takes 0.6 s here, and with a command as each service's remedy, all 200 start within 0.1 s.
- **What it did.** The signals took 103 s from first to last. None of the 40 lines was rescued, their file
  never showed in the report, and it said `q: ok` while that file was open. With 100 services of 500
  sockets, the signals took 49 s.

**4. `backlog` drops the first line after a hole.** `backlog` is 1000, with no limit.
- **Input.** Before the watcher first runs, a service that doesn't append writes 8,000 bytes of lines, and
  a.log is emptied in place (copytruncate). It writes the lines `one`, `two` and `three`, and a.log is
  deleted. Start the watcher.
- **Right answer.** All three are rescued, as they are with no `backlog`. `one` begins 14 bytes from the end.
- **What it did.** It rescued `two` and `three`, with `8004 earlier bytes not rescued`.

### For the owner to decide
I saw each of these. They follow README.md and NOTES.md, but could hurt a user.
- **The watcher itself keeps an over-limit file's space, with exit 0.** Where any process is hidden, the
  default `hold` keeps it for 24 hours after the remedy has worked. The report says `a: ok` above
  `deleted file still open: 2400 bytes, over the limit of 1000`. So there the limit frees no space that
  day. Should an over-limit file be let go once its seen writers have closed it?
- **A service that was stopped on purpose is restarted.** A quiet service on a.log.1, past its grace,
  wrote `bye` on SIGTERM and exited. Its first remedy, a command, was then run, though nobody had the old
  file open.
- **An early remedy is used up for the service's other files too.** With bug 2's input A and a grace of 4s,
  b.log.1 got no remedy once its own grace had ended.
- **Rewriting an old file's start has it all read again.** `shred` on a.log.1, as logrotate can do, had
  1 MB of random bytes "rescued", and a quiet service signaled. `fallocate --collapse-range` had 1,591
  lines rescued of 1,000.
- **`rescued/` can't be a link out of the state folder,** as to a larger disk. Nothing is rescued, and the
  report says "in trouble" and "access is denied".
- **A quiet service over its limit gets no remedy.** This is the open question in NOTES.md.

These are among README.md's limits already, and are as it says:
- `a: ok` and exit 0, while the service writes to a file that it was on before the watcher started, if
  that's called a.log.old, has a hard link elsewhere, or is deleted and there's no `readlink`.
- `a: ok` and exit 0 after "lost track", with lines missing.
- `a: ok` for a killed service once a stranger writes to its log. With no pid file, the deadly remedy
  "worked" as soon as a stranger opened the log.
- An old file of identical lines that was emptied and refilled between two looks lost all 60 new ones.

## 2027-01-09, at f39d149
The code hasn't changed since the review above, so its bugs stand. I ran the release build on real
processes, as root, on a machine that hides some processes. The setup is as above, but with a grace of
500ms and no `deleted_limit`.

**Tried, with no bug:** six runs of 260 random steps on two logs, with moved links, restored files, kills
and refused writes to the state folder; injected "disk full" errors; 200 workers on 500 logs; odd process
names, file times and descriptors; SIGCHLD ignored; paths with `..` after a link; a log's folder replaced
by a file. **Not tried:** a disk that's really full, another user, a container or a network disk.

### Bugs, worst first
**1. A command's timeout kills the service that it restarted, and the report says "ok".** The one remedy
is `sh restart.sh`, with a timeout of 5s.
- **Input.** restart.sh is `kill $(cat a.pid); sh svc.sh 2>&1 | cat >> start.out`. svc.sh starts the service
  with `&`, which opens a.log and updates the pid file. The script then hangs, since the service has the
  pipe. Delete a.log. It's the same with `sh svc.sh & sleep 60`.
- **Right answer.** A service that's on its new file alone isn't signaled (rules 4 and 7). If a remedy
  does silence it, it reads "stopped writing", with exit 1 (rule 8).
- **What it did.** The new service wrote to the new log until the timeout, when the watcher killed it
  along with the script. 7 s later it was still dead, and the report said `a: ok` and
  `sh restart.sh: worked`, with exit 0. Only the watcher's own log said that the command was stopped.
  The report is the same if a command has the service reopen, kills it 2 s later and exits with 1.

**2. A chrooted service's deleted log isn't found.** The review above suspected this.
- **Input.** The service opens D/a.log, and then chroots to a jail that has an empty folder D of its own,
  as one with a /var/log does. Delete a.log. Then start the watcher, and run `scan`.
- **Right answer.** The file is found and rescued, as it is when the jail has no such folder. It meets
  all of README.md's conditions, and /proc calls it `D/a.log (deleted)`.
- **What it did.** With 12,200 bytes in the file and more coming, it rescued nothing. The report said
  `a: ok`, and `scan` said `nothing left behind`, both with exit 0.

**3. A restart after a rotation takes minutes in a large folder, and lines are lost meanwhile.** The poll
is 1s.
- **Input.** One folder has 500 logs, and 365 archives of each, such as s0.log-20260001.gz. Stop the
  watcher, rename each log to NAME-20270109, and start it. 5 s later a writer opens the new s0.log, which
  is deleted after another 5 s. It writes 40 lines there over 40 s, and closes it.
- **Right answer.** It's watching again within seconds, and rescues the 40 lines (rule 1). With no
  rotation the restart takes 0.4 s, and `scan` takes 0.3 s.
- **What it did.** Its first save came after 167 s. It rescued none of the 40 lines, never listed their
  file, and said `s0: ok`. 300 logs with 120 archives each took 18 s.

**4. A service that has reopened only one of its logs reads "quiet".**
- **Input.** The service also has b.log open, and doesn't write to it, as with an error log. Rename both
  logs to NAME.1. SIGHUP only reopens a.log.
- **Right answer.** `a: partly switched`, with exit 1. By README.md, "a service that has reopened only
  some of its logs is partly switched too", and SPEC.md has the report show those.
- **What it did.** It said `a: quiet`, with exit 0, above a.log's "switched" and b.log's
  `old file: open in pid P`.

**5. After a year of rotations, rescuing 75 KB writes 900 MB.**
- **Input.** Rotate 100 logs 365 times under the watcher, each just after a line of 300 bytes, and keep the
  archives as NAME-DATE, uncompressed. (I used a poll of 10ms for that.) Restart it with a poll of 1s.
  Then delete the log of one more service, which has no remedies.
- **Right answer.** The work is in proportion to that one file. The archives were closed long ago.
- **What it did.** state.json had grown steadily to 32 MB, and was rewritten at every poll. That was
  907 MB of writes in 30 s, or 2.6 TB a day for as long as one file is left behind.

**6. Removing the state folder lets a second watcher in, and lines are rescued twice.**
- **Input.** `rm -r state` under a running watcher, and start another on the same folder. The one remedy
  is a command that has the service reopen after 1 s. Delete a.log.
- **Right answer.** One of the two watchers stops, or is refused as usual.
- **What it did.** Both ran. All 42 lines were rescued twice, and the command ran twice, though the report
  showed one of each. A lone watcher that's rescuing lines makes the folder again and saves there, but
  `report` then says `the watcher isn't running`, which invites the second one. So does `mv state old`.

### For the owner to decide
I saw each of these. README.md and NOTES.md allow them or don't say, but they could hurt a user.
- **Putting lines back in a rescue file loses them.** I moved one away at 100 lines, added the 13 from its
  replacement, and moved it back. The watcher cut it to 13 lines and went on, with no warning.
- **`scan` doesn't say that it can't read a pid file.** With one that's missing, empty or garbled, it says
  `nothing left behind`, with exit 0, while the service writes to a.log.1. Should that be a warning?
- **A remedy that failed while the watcher was down "worked".** The service ignored SIGHUP, and wrote to
  the old file for 5 s after the watcher was stopped. It was then restarted by hand, and so was the watcher.
- **Commands that time out stall the watcher for 2 s each, if they ignore SIGTERM.** With 60 at once,
  another service waited 119 s for its signal. It also stalled for 42 s on a rotated log that had half a
  line after a hole of 100 GB.
- **The default `hold` can use up the watcher's descriptors,** where any process is hidden. Under
  `ulimit -n 1024`, 24 rotations of 45 logs did. It then missed a deletion, and couldn't save, so the
  report still had exit 0.
- **A service's own copy of its log counts as an old file.** A child that took 5 s to copy a.log to a.log.1
  had 110 lines "rescued", and the service was signaled.
- **A log that's deleted, and whose folder is then renamed and replaced, isn't found.** `scan` says
  `nothing left behind`, though README.md counts the folder that it was in "when deleted".
- **A UTF-16LE log's rescue file is garbled,** since the zero byte after each batch's last newline is dropped.
