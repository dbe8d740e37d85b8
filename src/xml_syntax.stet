// Finds the markup that XML reads differently than HTML does.

// Markup that runs to its closer, whatever it holds.
pub table Section | opener: Str | closer: Str {
  comment         | "<!--"      | "-->"
  cdata           | "<![CDATA[" | "]]>"
  instruction     | "<?"        | "?>"
}

pub fn Section.at_start_of(text: [u8]) -> Section? {
  for section in Section.all {
    if text.starts_with(section.opener) { return section }
  }

  none
}

// `text` begins with the section. It's none if the section is never closed.
pub fn Section.size_in(self, text: [u8]) -> Size? {
  inside = try text[@opener.size..].find_bytes(@closer)
  @opener.size + inside + @closer.size
}

const byte_order_mark = "\u{feff}"
const blanks = ascii_set(" \t\r\n")

pub fn has_declaration(source: Str) -> Bool {
  source.trim_prefix(byte_order_mark).words().first() == "<?xml"
}

// Returns where the first element would begin: after any declaration, comments and doctype.
pub fn prolog_end(source: [u8]) -> Size {
  var at = if source.starts_with(byte_order_mark) { byte_order_mark.size } else { 0 }
  loop {
    at = source.skip(at, blanks)
    rest = source[at..]
    size = (Section.at_start_of(rest)?.size_in(rest) else doctype_size(rest)) else return at
    at += size
  }
}

// A `>` doesn't end a doctype if it's in quotes, or among the declarations in its brackets.
fn doctype_size(text: [u8]) -> Size? {
  if not text.starts_with("<!DOCTYPE") { return none }

  var at = 0, is_in_brackets = false
  while text.get(at) is some(byte) {
    if Section.at_start_of(text[at..]) is some(section) {
      at += try section.size_in(text[at..])
      continue
    }

    at += 1
    match byte {
      '"' | '\'' => at += (try text[at..].find(byte)) + 1
      '[' => is_in_brackets = true
      ']' => is_in_brackets = false
      '>' if not is_in_brackets => return at
      else => {}
    }
  }

  none
}

// Whether an element's name begins at `at`. In HTML, only an ASCII letter can begin one.
pub fn is_name_at(source: [u8], at: Size) -> Bool {
  source.decode_char(at) is some((char, _)) and can_begin_name(char)
}

// Returns where the name at `start` ends, which is `start` if none begins there.
pub fn name_end(source: [u8], start: Size) -> Size {
  if not is_name_at(source, start) { return start }

  var end = start
  while source.decode_char(end) is some((char, size)) and can_be_in_name(char) { end += size }
  end
}

// This is the XML standard's NameChar.
table can_be_in_name(char: Char) -> Bool {
  '-' or '.' or '0'..='9' or '·' => true
  '\u{300}'..='\u{36f}' or '\u{203f}'..='\u{2040}' => true
  else                           => can_begin_name(char)
}

// This is the XML standard's NameStartChar.
table can_begin_name(char: Char) -> Bool {
  'a'..='z' or 'A'..='Z' or '_' or ':' => true
  '×' or '÷' or '\u{37e}'              => false
  '\u{c0}'..='\u{2ff}' or '\u{370}'..='\u{1fff}' or '\u{200c}'..='\u{200d}' => true
  '\u{2070}'..='\u{218f}' or '\u{2c00}'..='\u{2fef}' or '\u{3001}'..='\u{d7ff}' => true
  '\u{f900}'..='\u{fdcf}' or '\u{fdf0}'..='\u{fffd}' or '\u{10000}'..='\u{effff}' => true
  else                                 => false
}
