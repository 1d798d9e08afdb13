import io
import system { FakeDisk }
import ./held { Extent, Held }

with Fs, Disk, FileInfo, FileControl = FakeDisk.new()

type Rig { writer: io.File, source: Held, rescue: Rescue }

// A log that held this text when it was last seen live, and has since been deleted.
fn Rig.new(live_text: Str) -> Rig {
  writer = io.open_to_write("log")
  writer.add(live_text)
  source = Held.open("log")
  io.remove("log")
  rescue = Rescue.begin(source, source.extent(), "rescued")
  Rig { writer, source, rescue }
}

// Returns the contents of the rescue file.
fn Rig.catch_up(edit self, batch_size: Size = 1 << 20) -> Text {
  @rescue.follow(@source.extent())
  while not @rescue.is_caught_up() {
    @rescue.note_saved()
    if not @rescue.step_over_hole(@source, batch_size) { @rescue.advance(@source, batch_size) }
  }

  io.read_text("rescued") catch io.Error { reason: :missing, .. } { "" }
}

test "a line is rescued whole, once it's complete" {
  var rig = Rig.new("before\nacr")
  rig.writer.add("oss")
  expect rig.catch_up() == ""
  rig.writer.add("\nnext\r\n\nlast")
  expect rig.catch_up() == "across\nnext\r\n\n" and rig.rescue.progress.lines == 3
}

test "a line that's longer than a batch is rescued" {
  var rig = Rig.new("")
  line = "x".repeat(600_000) + "\n"
  rig.writer.add(line)
  expect rig.catch_up(100_000) == line
}

test "a file that's emptied is read from the top, even if it has outgrown its old size" {
  var rig = Rig.new("")
  rig.writer.add("one\n")
  _ = rig.catch_up()
  rig.writer.resize(0)
  rig.writer.add("two\nthree\n")
  expect rig.catch_up() == "one\ntwo\nthree\n"
}

test "the hole that's left by a writer that doesn't append is skipped" {
  var rig = Rig.new("")
  rig.writer.add("one\n")
  _ = rig.catch_up()
  rig.writer.resize(0)
  rig.writer.write_at(4, "two\n")
  expect rig.catch_up() == "one\ntwo\n"
}

test "a long hole is passed a batch at a time, wherever it begins" {
  var rig = Rig.new("")
  start = each("", "one\n")
  rig.writer.add(start)
  _ = rig.catch_up()
  rig.writer.write_at(start.size + 100, "two\n")
  rig.rescue.follow(rig.source.extent())
  expect rig.rescue.step_over_hole(rig.source, 8) and rig.rescue.progress.offset == start.size + 8
  expect rig.catch_up(8) == "{start}two\n"
}

test "room that's set aside at the file's end isn't passed as a hole" {
  var rig = Rig.new("")
  rig.writer.resize(100)
  _ = rig.catch_up(8)
  rig.writer.write_at(0, "x".repeat(100) + "\n")
  expect rig.catch_up(8) == "x".repeat(100) + "\n"
}

test "a hole that's punched in the file's start doesn't have its lines rescued again" {
  var rig = Rig.new("live\n")
  rig.writer.add("one\ntwo\n")
  _ = rig.catch_up()
  rig.writer.write_at(0, [0; 7])
  rig.writer.add("three\n")
  expect rig.catch_up() == "one\ntwo\nthree\n"
}

test "a file that loses its end, as in a power cut, isn't rescued again" {
  var rig = Rig.new("")
  rig.writer.add("one\ntwo\n")
  _ = rig.catch_up()
  rig.writer.resize(4)
  expect rig.catch_up() == "one\ntwo\n"
}

test "a rescue file that's taken away starts over with the next line" {
  var rig = Rig.new("")
  rig.writer.add("one\n")
  _ = rig.catch_up()
  io.remove("rescued")
  rig.writer.add("two\nthree\n")
  expect rig.catch_up() == "two\nthree\n"
}

test "a full disk only delays the lines" {
  var rig = Rig.new("")
  rig.writer.add("one\ntwo\n")
  Fs.free_bytes = 5
  expect rig.catch_up() fails io.Error { reason: :full, .. }
  Fs.free_bytes = 1000
  expect rig.catch_up() == "one\ntwo\n"
}

// Returns what's rescued of a file that's found with this text, once its last line is complete, and
// how many bytes were passed over.
fn with_backlog(text: Str, backlog: ByteCount) -> (Text, Size) {
  var rig = Rig.new(text)
  rig.rescue = Rescue.begin(rig.source, Extent {}, "rescued")
  passed_over = rig.rescue.pass_over(rig.source, backlog)
  rig.writer.add("!\n")
  (rig.catch_up(), passed_over)
}

expect with_backlog("one\ntwo\nthree\n", 14) == ("one\ntwo\nthree\n!\n", 0)
expect with_backlog("one\ntwo\nthree\n", 10) == ("two\nthree\n!\n", 4)
expect with_backlog("one\ntwo\nthree\n", 9) == ("three\n!\n", 8)
expect with_backlog("one\ntwo\nthree\n", 0) == ("!\n", 14)
expect with_backlog("one\ntw", each(0, 1, 2)) == ("tw!\n", 4)
expect with_backlog("x".repeat(600_000) + "\nlast", 599_000) == ("last!\n", 600_001)

type Length = Int where 0 <= it <= 5
type SmallBacklog = Int where 0 <= it <= 40

test "a backlog keeps just the lines that begin within it, and the unfinished one" (
  lines: List<Length>,
  unfinished: Length,
  backlog: SmallBacklog,
) {
  size = lines.sum(length => length + 1) + unfinished
  var text = "", kept = ""
  for length in lines {
    line = "x".repeat(length) + "\n"
    if size - text.size <= backlog { kept += line }
    text += line
  }

  tail = "y".repeat(unfinished)
  expect with_backlog(text + tail, backlog) == ("{kept}{tail}!\n", text.size - kept.size)
}

// `free_space` turns some of the bytes that are safely rescued into a hole.
type Step = letter | newline | look | save | crash | free_space(Percent)
type Percent = Int where 0 <= it <= 100
type Batch = Int where 1 <= it <= 8

test "whenever it looks, saves, crashes or gains a hole, each line comes out once and in order" (
  steps: List<Step>,
  batch_size: Batch,
) {
  var rig = Rig.new("live\n"), stranded = ""
  var saved = rig.rescue.progress
  for index, step in steps {
    match step {
      :letter | :newline => {
        text: Text = if step is :newline { "\n" } else { "<{index}>" }
        rig.writer.add(text)
        stranded += text
      }
      :look => _ = rig.catch_up(batch_size)
      :save => saved = rig.rescue.progress
      :crash => rig.rescue = Rescue.resume(saved, "rescued")
      :free_space(share) => rig.writer.write_at(0, List.filled(saved.offset * share / 100, u8(0)))
    }
  }

  complete = if stranded.find_last('\n') is some(last) { stranded[..last + 1] } else { "" }
  expect rig.catch_up(batch_size) == complete
  expect rig.rescue.progress.lines == complete.count("\n")
}
