// Finds web and e-mail addresses, whose parts aren't words.

// Whether a mark can't be part of an address, as a dash or a double quote can't.
pub fn is_ended_by(mark: Char) -> Bool { mark is '"' | '<' | '>' or Int(mark) > 0x7f }

// Returns where the first address begins. `text` has no blank, and no mark that would end one.
pub fn start_in(text: [u8]) -> Int? {
  for at, byte in text {
    match byte {
      ':' if text[at..].starts_with("://") => return run_start(text, at, is_in_scheme)
      '.' if is_dot_after_www(text, at) => return at - "www".size
      '@' if mailbox_start(text, at) is some(start) => return start
      else => {}
    }
  }

  none
}

fn is_dot_after_www(text: [u8], at: Size) -> Bool {
  text[run_start(text, at, is_in_name)..at].equals_no_case_ascii("www") and is_host_dot(text, at)
}

// Returns where an e-mail address begins, given the position of its @.
fn mailbox_start(text: [u8], at: Size) -> Int? {
  start = run_start(text, at, is_in_mailbox)
  var end = at + 1
  while text.get(end) is some(byte) and (is_in_name(byte) or byte == '-') { end += 1 }
  if start == at or end == at + 1 or not is_host_dot(text, end) { return none }

  if text[..start].ends_with("mailto:") { start - "mailto:".size } else { start }
}

// Tells the dot in a host's name from the one that ends a sentence.
fn is_host_dot(text: [u8], at: Size) -> Bool {
  text.get(at) == '.' and text.get(at + 1) is some(next) and is_in_name(next)
}

// Returns where the bytes that `belongs` picks begin, going back from `end`.
fn run_start(text: [u8], end: Size, belongs: fn(u8) -> Bool) -> Int {
  (text[..end].find_last_where(byte => not belongs(byte)) else -1) + 1
}

fn is_in_scheme(byte: u8) -> Bool { byte.is_letter() or byte.is_digit() }

fn is_in_name(byte: u8) -> Bool { is_in_scheme(byte) or byte > 0x7f }

fn is_in_mailbox(byte: u8) -> Bool {
  is_in_name(byte) or byte is '.' | '-' | '_' | '+' | '%' | '\''
}
