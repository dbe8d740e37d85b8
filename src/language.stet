// The two languages, and how a language tag names them.

pub table Language | code: Str | title: Str {
  maori            | "mi"      | "Māori"
  english          | "en"      | "English"
}

// Returns the language that a tag such as "en-NZ" names, or none if it's neither of ours.
pub fn Language.of_tag(tag: Str) -> Language? {
  (primary, _) = tag.trim().cut('-')
  Language.of_code(primary)
}

fn Language.of_code(code: Str) -> Language? {
  match code.lower_ascii()[..] {
    "mi" | "mri" | "mao" => :maori
    "en" | "eng" => :english
    else => none
  }
}

expect Language.of_tag("mi") == :maori
expect Language.of_tag("EN-nz") == :english
expect ["mri", "mao"].all(tag => Language.of_tag(tag) == :maori)
expect Language.of_tag("eng") == :english
expect Language.of_tag("min") is none
expect Language.of_tag("") is none

// Whether a tag chooses no language, or misspells one of ours as "en_NZ" does.
pub fn is_undecided(tag: Str) -> Bool {
  match tag.trim().cut('_') {
    (code, some(_)) => Language.of_code(code) is not none
    (whole, none) => whole.lower_ascii()[..] is "" | "und" | "mul"
  }
}
