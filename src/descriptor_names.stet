// Asks what /proc calls the files behind some descriptors, which is all that's left of a deleted
// file's name. Stet's own calls don't read those links, so this runs `readlink`.
import error
import exec
import system

// `readlink` prints nothing for a descriptor that has been closed. So each is followed by this
// link, whose answer is no regular file's name.
const separator = "/proc/self/root"
const separator_name = "/"

// This keeps a command well within Linux's limit on arguments.
const batch_size = 1000

// Returns a name for each descriptor, or none for one that couldn't be read.
pub fn read(descriptors: [Path]) -> List<Text?> {
  claim if succeeds { result.size == descriptors.size }
  claim never uses files except [exec.run]
  claim never uses programs except [exec.run]

  var names = List<Text?>()
  for at in 0..descriptors.size by batch_size {
    names += read_batch(descriptors[at..min(at + batch_size, descriptors.size)])
  }

  names
}

fn read_batch(descriptors: [Path]) -> List<Text?> {
  links = descriptors.flat_map(descriptor => [descriptor.display(), copy separator])
  answer = exec.run("readlink -z -- {exec.any_argument(links)}", timeout: 10s)
  names = parse(answer.unchecked_output)
  if names.size != descriptors.size { fail error.other("readlink didn't answer as GNU's does") }
  names
}

fn parse(output: [u8]) -> List<Text?> {
  var names = List<Text?>(), name: Text? = none
  for part in output.split(0) {
    if part == separator_name.bytes {
      names.push(name.take())
    } else {
      name = system.decode_file_name(part)
    }
  }

  names
}

expect parse("/a\n (deleted)\0/\0/\0/b\0/\0") == [some("/a\n (deleted)"), none, some("/b")]
expect parse("").is_empty()
