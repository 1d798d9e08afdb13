// Tells which names a log's old files may have.

// Whether the name is the log's, alone or with a number or a date after it, as in galley.log.1 or
// galley.log-2027-01-08.
pub fn fits(name: [u8], log_name: [u8]) -> Bool {
  claim result == (name.starts_with(log_name) and is_suffix(name[log_name.size..]))

  // A lock, an archive or another log has a letter somewhere after the log's name.
  claim if result {
    every byte in name[log_name.size..] { byte is not 'a'..='z' | 'A'..='Z' | ' ' | '/' }
  }

  suffix = name.strip_prefix(log_name) else return false
  [mark, digit, ..] = suffix else return suffix.is_empty()
  is_mark(mark) and digit.is_digit() and suffix.all(byte => byte.is_digit() or is_mark(byte))
}

fn is_mark(byte: u8) -> Bool { byte is '.' | '-' | '_' }

spec fn is_suffix(bytes: [u8]) -> Bool {
  bytes.size != 1 and every at, byte in bytes {
    (at != 0 and '0' <= byte <= '9') or (at != 1 and (byte == '.' or byte == '-' or byte == '_'))
  }
}

expect fits(each("a.log", "a.log.1", "a.log-20270101", "a.log_2027-01-08.3", "a.log.1."), "a.log")
expect not fits(each("a.log2", "a.log.", "a.log..1", "a.log.1.gz", "a.log.lock", "a.lo"), "a.log")
expect not fits(each("xa.log", "A.log.1", "a.log (deleted)", "a.log.١"), "a.log")
