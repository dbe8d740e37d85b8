// The spans that generated articles get, and their lists of doubts.
import ../context
import ../helpers { model_of, prose_of }
import ../marking { Marked }
import ../markup
import ../review
import ./articles { Page, Step, abbreviated, article_of, mark, small_model }
import ./judge { Character, letters_of, shown, without_spans }

test "tags nest, old languages hold, and every other word gets one" (
  page: Page,
  steps: List<Step>,
) {
  source = article_of(page, steps)
  before = shown(source)
  after = shown(mark(source).text)
  expect after.map(each => (each.char, each.inside)) == before.map(each => (each.char, each.inside))
  for at, was in before {
    if was.language is not none {
      expect after[at] == was
    } else if not was.is_prose() {
      expect after[at].language is none
    } else if was.is_letter() {
      expect after[at].is_new
    }
  }
}

test "only spans are added, with the page's own codes" (page: Page, steps: List<Step>) {
  source = article_of(page, steps)
  expect without_spans(mark(source).text, page) == source.replace("</span>", "")
}

test "end tags that are left out change nothing" (page: Page, steps: List<Step>) {
  source = article_of(page, steps)
  in_full = mark(source)
  expect mark(abbreviated(source)) == Marked { ..in_full, text: abbreviated(in_full.text) }
}

test "a second run adds nothing and lists the same doubts, with any samples" (
  page: Page,
  steps: List<Step>,
) {
  source = article_of(page, steps)
  for once in [mark(source), mark(abbreviated(source))] {
    expect mark(once.text) == once
    expect marking.mark(once.text, model_of("the", "te take")) == once
  }
}

test "each new span shows its words' verdict" (page: Page, steps: List<Step>) {
  source = article_of(page, steps)
  article = prose_of(source)
  var expected = List<(Char, Text?, Bool)>()
  for at, verdict in context.label(article, small_model()) {
    if article.words[at].scope != :untagged { continue }
    code = if verdict.language == :maori { page.maori } else { page.english }
    for letter in letters_of(article.written(article.words[at])) {
      expected.push((letter, code, verdict.is_doubtful))
    }
  }

  tagged = shown(mark(source).text).filter(each => each.is_new and each.is_letter())
  expect tagged.map(each => (each.char, each.language, each.is_guess)) == expected
}

fn title_of(code: Str?) -> Str {
  match code else "" {
    "mi" | "mi-NZ" => "Māori"
    "en" | "en-NZ" => "English"
    else => "Another language"
  }
}

test "the list has just the guesses, in order, each with its line" (page: Page, steps: List<Step>) {
  marked = mark(article_of(page, steps))
  var guessed = Deque<(Character, Int)>(), line = 1
  for each in shown(marked.text) {
    if each.char == '\n' { line += 1 }
    if each.is_guess and each.is_letter() { guessed.push_back((each, line)) }
  }

  for entry in review.listing("a", marked.doubts).lines() {
    letters = letters_of(entry.cut('[').1?.cut(']').0 else "")
    expect not letters.is_empty()
    for at, letter in letters {
      (character, its_line) = guessed.pop_front() else panic("{entry} isn't a guess")
      expect letter == character.char
      expect entry.contains(": {title_of(character.language)}? ")
      if at == 0 { expect entry.starts_with("a:{its_line}: ") }
    }
  }

  expect guessed.is_empty()
}

// Scraps of markup and text, parted by bars.
const scrap_list = "<|>|</|/>|<!--|-->|<?xml |?>|<![CDATA[|]]>|&|#|;|=|\"| |\n|'|@|.|://|www|—|1|"
  + "ā|\u{304}|\u{ad}|\u{feff}|te|the|amp|p| lang=mi|<p>|</p>|<p lang=en>|<b>|</b>|<li>|</br>|"
  + "<svg>|</svg>|<html>|<html xmlns>|</html>|<body lang=en-NZ>|<title>|</title>|<span>|</span>"

test "any soup of markup is refused, or tagged once and for all" (picks: List<u8>) {
  scraps = scrap_list.split('|').list()
  source = picks.map(pick => scraps[Int(pick) % scraps.size]).join("")
  _ = markup.read(source) catch _ { return }
  once = mark(source)
  expect mark(once.text) == once
}
