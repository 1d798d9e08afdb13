# Reviews

## 2027-01-08, at 91bd564
I read the code and ran the built program on real processes, as root, on a machine that hides some
processes. Unless a case says otherwise, service `a` has the log a.log, a pid file, a grace of 1m, a
`deleted_limit` of 1000 and one remedy, SIGHUP with a wait of 700ms. It has written about 2,000 bytes,
and writes a line of 100 bytes to each log every 40ms. The poll is 50ms, the `hold` is 1s, the watcher
is running, and an empty log is made after each rename or deletion.

**Tried, with no bug:** 150 random steps of writes, renames, deletions and kills of the watcher; a stop
during a 500 MB backlog; three remedies with a restart and a command that times out; linked log and
state folders, and a linked pid file; names with a newline, "(deleted)" or bad UTF-8; 1,100 logs; 36,500
archives; the watcher's own output on /dev/full; what a command inherits; odd numbers, times and
commands in the config. **Not tried:** a full disk, another user, a chroot, a container or a network disk.

### Bugs, worst first
**1. Lines written into a preallocated log are lost.** The grace is 500ms, with no limit and no remedies.
- **Input.** The service sizes a.log to 1 MiB with `ftruncate`, maps it, keeps it open and writes 10
  lines, as memory-mapped loggers do. Start the watcher, and delete a.log. The service writes 100 more
  lines over 4 s, cuts the file to what it has written, closes it, and moves to the new a.log.
- **Right answer.** Those 100 lines are rescued, by SPEC.md and rule 1. README.md names no such limit.
- **What it did.** It rescued none, and let the file go. The report said `a: quiet` during the writes,
  and then `a: ok` and `9,900 bytes not rescued`, both with exit 0. With `posix_fallocate` and plain
  writes to a log with no lines yet, it rescued 6 of the 100.

**2. A remedy that did nothing for a file, or killed the service, "worked".** The service also has the
log b.log. Rename that to b.log.1, and delete a.log. SIGHUP comes at once, for a.log.
- **Input A.** SIGHUP only reopens a.log. The service writes 200 more lines to b.log.1 over 8 s, and then
  reopens b.log by itself.
- **Input B.** SIGHUP kills the service. It's started by hand 8 s later, and updates its pid file.
- **Right answer.** Under b.log, "didn't help" for A, and no credit for B. By NOTES.md, a remedy gets none
  if "the old file grew after its wait, or the service had stopped by then".
- **What it did.** Both end with `SIGHUP: worked` under b.log, and exit 0. In B, the same signal rightly
  reads "no switch seen" under a.log. A also goes wrong with two old files of one log, and with no limit
  (a grace of 8s, a.log renamed at 0 s, b.log renamed at 7 s and reopened at 14 s).

**3. Signaling many services stalls the watcher for minutes, and lines are lost meanwhile.** This used the
release build, the default poll, `hold` and wait, and no limit.
- **Input.** 200 services each have a log, 250 open sockets, a grace of 1s and SIGHUP as their remedy.
  Rename all their logs together, as a nightly rotation does. 10 s after the first signal, delete another
  service's log, q.log. A writer opens the new q.log, which is deleted too after 10 s. It writes 40
  lines there over the next 40 s, and closes it.
- **Right answer.** The signals go out within seconds, and the 40 lines are rescued (rule 1). A whole
  `scan` takes 0.6 s here, and with a command as each service's remedy, all 200 start within 0.1 s.
- **What it did.** The signals took 103 s from first to last. None of the 40 lines was rescued, their file
  never showed in the report, and it said `q: ok` while that file was open. With 100 services of 500
  sockets, the signals took 49 s.

**4. `backlog` drops the first line after a hole.** `backlog` is 1000, with no limit.
- **Input.** Before the watcher first runs, a service that doesn't append writes 8,000 bytes of lines, and
  a.log is emptied in place (copytruncate). It writes the lines `one`, `two` and `three`, and a.log is
  deleted. Start the watcher.
- **Right answer.** All three are rescued, as they are with no `backlog`. `one` begins 14 bytes from the end.
- **What it did.** It rescued `two` and `three`, with `8004 earlier bytes not rescued`.

### For the owner to decide
I saw each of these. They follow README.md and NOTES.md, but could hurt a user.
- **The watcher itself keeps an over-limit file's space, with exit 0.** Where any process is hidden, the
  default `hold` keeps it for 24 hours after the remedy has worked. The report says `a: ok` above
  `deleted file still open: 2400 bytes, over the limit of 1000`. So there the limit frees no space that
  day. Should an over-limit file be let go once its seen writers have closed it?
- **A service that was stopped on purpose is restarted.** A quiet service on a.log.1, past its grace,
  wrote `bye` on SIGTERM and exited. Its first remedy, a command, was then run, though nobody had the old
  file open.
- **An early remedy is used up for the service's other files too.** With bug 2's input A and a grace of 4s,
  b.log.1 got no remedy once its own grace had ended.
- **Rewriting an old file's start has it all read again.** `shred` on a.log.1, as logrotate can do, had
  1 MB of random bytes "rescued", and a quiet service signaled. `fallocate --collapse-range` had 1,591
  lines rescued of 1,000.
- **`rescued/` can't be a link out of the state folder,** as to a larger disk. Nothing is rescued, and the
  report says "in trouble" and "access is denied".
- **A quiet service over its limit gets no remedy.** This is the open question in NOTES.md.

These are among README.md's limits already, and are as it says:
- `a: ok` and exit 0, while the service writes to a file that it was on before the watcher started, if
  that's called a.log.old, has a hard link elsewhere, or is deleted and there's no `readlink`.
- `a: ok` and exit 0 after "lost track", with lines missing.
- `a: ok` for a killed service once a stranger writes to its log. With no pid file, the deadly remedy
  "worked" as soon as a stranger opened the log.
- An old file of identical lines that was emptied and refilled between two looks lost all 60 new ones.
