import ./review { Doubt }

fn read_for_a(text: Str) -> List<Entry> { read(text, ["a.html"]) }

test "an answer has a line, its languages and an excerpt" {
  expect read_for_a("a.html:4: Māori  English! Kua [rite. I] hope so\na.html:9: English? [mate]")
    == [
      Entry { number: 1, line: 4, languages: [:maori, :english], excerpt: "Kua [rite. I] hope so" },
      Entry { number: 2, line: 9, languages: [], excerpt: "[mate]" },
    ]
}

test "a language may be written in any case, and with any macron or none" {
  maori = each("Māori", "MĀORI", "Ma\u{304}ori", "maori", "mi", "MI")
  english = each("English", "ENGLISH", "en", "En")
  expect read_for_a("a.html:1: {maori} {english}! [a b]")[0].languages == [:maori, :english]
}

test "a line that keeps its question mark is unanswered" {
  guess = each("Māori", "Another language", "mi en", "not sure")
  expect read_for_a("a.html:1: {guess}? Kia ora! [take]")
    == [Entry { number: 1, line: 1, languages: [], excerpt: "Kia ora! [take]" }]
}

test "blank lines, trailing spaces, CR LF and byte order marks don't matter" {
  entries = read_for_a("\u{feff}a.html:1: mi! [a] \t\r\n \r\n\n\u{feff}a.html:2: en! [b]\r\n")
  expect entries.map(entry => (entry.number, entry.excerpt)) == [(1, "[a]"), (4, "[b]")]
  expect read_for_a(each("", "\u{feff}", "\n")).is_empty()
}

test "a line counts only if it has one of the names, exactly" {
  list = "a:1: mi! [a]\n./a:2: mi! [a]\nA:3: mi! [a]\n-:4: mi! [a]\na:5: b:6: mi! [a]\n"
  expect read(list, ["a", "-"]).map(entry => entry.line) == [1, 4]
  expect read("10:30:15?.html:1: mi! [a]", ["a"]).is_empty()
}

test "any other line is refused, whichever article it names" {
  line = each(
    "a note",
    "a.html:1: Māori [take]",
    "a.html:1: Māori He aha te [take]? Ko [te]",
    "a.html:1: Māori!",
    "a.html:1: Māori! take",
    "a.html:1: Māori![take]",
    "a.html:1:Māori! [take]",
    "a.html:1: Māori?! [take]",
    "a.html: Māori! [take]",
    "a.html:-1: Māori! [take]",
    "a.html:99999999999999999999: Māori! [take]",
    ":1: Māori! [take]",
  )
  expect read_for_a("\n{line}") fails BadLine { number: 2, mistake: :not_a_doubt }
}

test "an answer in any other language is refused, whichever article it names" {
  label = each("Maroi", "", "Another language", "mi, en", "en-NZ", "mri", "mi fr")
  expect read_for_a("{each("a", "b")}.html:1: {label}! [take]") fails BadLine {
    number: 1,
    mistake: :not_a_language,
  }
}

test "a line that isn't UTF-8 is refused" {
  expect read(concat(["\na:1: M", [0xe2], "ori! [take]"]), ["a"]) fails BadLine {
    number: 2,
    mistake: :not_utf8,
  }
}

test "a list reads back, whatever its name and its excerpts have in them" {
  name: Text = each("-", "C:\\a b.html", "why?!", "a:1: mi! [b]", "a\tb\nc", "ā")
  excerpt: Text = each("[a]", "… see b:2: Māori! [a] or c:3: en? [d] …")
  list = review.listing(name, [Doubt { line: 7, guess: each(:maori, none), excerpt }])
  expect read(list, [name]) == [Entry { number: 1, line: 7, languages: [], excerpt }]
  expect not has_any(list, [name])
}

test "any bytes are read or refused" (contents: List<u8>, name: Text) {
  _ = read(contents, [name]) catch e {
    expect 1 <= e.number <= contents.count(byte => byte == '\n') + 1
    return
  }
}

test "a speaker's answer is noticed, even if it couldn't be read" {
  line = each("b:1: Māori! [take]", "b:1: Maroi! [take]", "b:1:mi![take]", "b:1: mi!", "b:1: ! [a]")
  expect has_any("a:1: English? [mate]{each("\n", "\r\n", "\r")}{line}", ["a"])
  expect has_any(concat(["a:1: M", [0xe2], "ori! [take]"]), ["a"])
  expect has_any("a:1: mi! [take]".bytes.flat_map(byte => [byte, 0]), ["a"])
}

test "no other exclamation mark is taken for an answer" {
  line = each("", "Kia ora!", "12:30:45 done!", "a:1: Māori? Ae! [take]", "b!:1: Māori? [take]")
  expect not has_any(line, ["a"])
}
