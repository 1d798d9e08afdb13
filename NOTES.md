# Notes

## Open questions
- **Should the watcher adopt files that were rotated before it ever saw them?** It doesn't. A name
  such as app.log.1 can also be a healthy worker's own log, and a wrong guess would restart that
  service. So a service that was left behind before the watcher's first start isn't noticed, and nor
  is a file that was both created and rotated between two looks, or while the watcher was down.
- **Should rescued lines go into the new log?** They go into files of their own. Adding them to the
  new log would look like growth there, and a service that doesn't append would write over them.
- **What should give way when the disk is full?** The lines are kept. The remedies go on, but a
  deleted log stays open, and so keeps its space, until its lines have been rescued.

## Rules that must always hold
1. Each complete stranded line is rescued once, in its file's order, even if the watcher is killed
   or the disk fills up.
2. A service that is merely quiet is never signaled or restarted.
3. A stronger remedy is used only if the old file kept growing after the gentler one had its time.
4. A signal never goes to a process that has nothing to do with the old file.
5. The watcher never changes a log, and lets go of an old file once its writers are gone and its
   lines are safe.
6. The report never says that a remedy worked unless the service moved to the new file.
