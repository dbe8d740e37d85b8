// Reads a list of doubts in which a speaker has answered some, as in "take.html:4: Māori! [take]".
import printf
import unicode
import ./language { Language }

// A line that names the article. `number` is its own, and `line` is the doubt's.
pub data Entry {
  number: Int,
  line: Int,
  languages: List<Language>,  // empty if it's unanswered
  excerpt: Text,
}

pub data BadLine { number: Int, mistake: Mistake }

pub table Mistake | message: Str {
  not_utf8        | "this isn't UTF-8 text"
  not_a_doubt     | "expected a line such as \"take.html:1: Māori! [take]\", or one that keeps its ?"
  not_a_language  | "expected Māori, Maori, mi, English or en before the !"
}

// Returns the lines that have one of the article's names. The others have to be well formed too.
pub fn read(contents: [u8], names: [Text]) -> List<Entry> {
  known = as_listed(names)
  var entries = List<Entry>()
  for at, bytes in contents.split('\n').list() {
    number = at + 1
    written = bytes.utf8() else fail BadLine { number, mistake: :not_utf8 }
    text = written.trim_prefix("\u{feff}").trim_end()
    if text.is_empty() { continue }

    (name, entry) = read_line(text, number, known) catch e { fail BadLine { number, mistake: e } }
    if known.has(name) { entries.push(entry) }
  }

  entries
}

// Whether some line has `!` in place of a guess's `?`. A speaker's work counts even if `read` would
// refuse it, as it does a misspelled language or a file that was saved as UTF-16.
pub fn has_any(contents: [u8], names: [Text]) -> Bool {
  known = as_listed(names)
  text = contents.filter(byte => byte != 0).utf8_lossy()
  text.split_in(ascii_set("\r\n")).any(line => split_line(line, known)?.is_answered == true)
}

// A list can't show a name's control characters.
fn as_listed(names: [Text]) -> List<Text> {
  names + names.map(name => printf.replace_control_chars(name))
}

fn read_line(text: Str, number: Int, names: [Text]) -> (Text, Entry) {
  parts = split_line(text, names) else fail Mistake.not_a_doubt
  line = parts.digits.to_int() else fail Mistake.not_a_doubt
  has_run = parts.rest.cut('[').1 is some(run) and run.has(']')
  if not (parts.label.starts_with(" ") and parts.rest.starts_with(" ") and has_run) {
    fail Mistake.not_a_doubt
  }

  languages: List<Language> = if parts.is_answered { read_languages(parts.label) } else { [] }
  (parts.name, Entry { number, line, languages, excerpt: parts.rest.trim_start() })
}

fn read_languages(label: Str) -> List<Language> {
  if label.is_blank() { fail Mistake.not_a_language }

  label.words()
    .map(word => language_named(unicode.nfc(unicode.lower(word))) else fail Mistake.not_a_language)
}

table language_named(word: Str) -> Language? {
  "māori" or "maori" or "mi" => :maori
  "english" or "en"          => :english
  else                       => none
}

// A line is `name:digits:label`, then a `?` or a `!`, and then the rest.
data Parts { name: Str, digits: Str, label: Str, is_answered: Bool, rest: Str }

const digit = ascii_set("0123456789")
const label_end = ascii_set("?!:[")

// A name and an excerpt may have colons and marks of their own. So the line is split at the first
// place that suits, after any name that we know.
fn split_line(text: Str, names: [Text]) -> Parts? {
  var from = names.filter(name => text.starts_with("{name}:")).map(name => name.size).max() else 1
  while text.bytes.slice(from, text.size)?.find(':') is some(offset) {
    if split_at(text, from + offset) is some(parts) { return parts }
    from += offset + 1
  }

  none
}

fn split_at(text: Str, colon: Size) -> Parts? {
  (digits, some(tail)) = text[colon + 1..].cut(':') else return none
  if digits.is_empty() or digits.skip(0, digit) < digits.size { return none }

  // A time such as 10:30:15 has no line number in it.
  mark = try tail.find_in(label_end)
  if tail[mark] is ':' | '[' or tail[0].is_digit() { return none }

  Parts {
    name: text[..colon],
    digits,
    label: tail[..mark],
    is_answered: tail[mark] == '!',
    rest: tail[mark + 1..],
  }
}
