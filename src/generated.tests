// Tries the main rules on generated articles. The library's tokenizer is the judge, so that a
// mistake in our own reader can't hide itself.
import html
import ./articles { Page, Step, abbreviated, article_of }
import ./context
import ./helpers { model_of }
import ./marking
import ./markup
import ./model { Model }

fn small_model() -> Model {
  model_of("te whānau me te take", "the family will take the boat")
}

fn mark(source: Str) -> marking.Marked { marking.mark(source, small_model()) }

// What's shown of one character: its language, and the existing elements around it.
data Character { char: Char, language: Text?, is_new: Bool, inside: List<Text> }

fn is_new(tag: html.Tag) -> Bool { tag.name == "span" and tag.get("old") is none }

fn language_of(tag: html.Tag) -> Str? { tag.get("xml:lang") else tag.get("lang") }

// English or Māori on the page is only a default.
fn settles_language(tag: html.Tag) -> Bool {
  language_of(tag) is some(code) and not (tag.name is "html" | "body" and code is "en-NZ" | "mi-NZ")
}

fn may_be_in_new_span(tag: html.Tag) -> Bool {
  tag.name is "b" | "i" | "span" | "br"
    and not tag.attributes.any(((name, _)) => name is "lang" | "xml:lang" | "title" | "aria-label")
}

// Fails the test if an end tag doesn't close the innermost element, or if a new span holds a tag
// that it shouldn't.
fn shown(source: Str) -> List<Character> {
  var characters = List<Character>(), open = List<html.Tag>()
  for token in html.tokens(source) {
    match token {
      :start(tag) => {
        if open.any(is_new) { expect may_be_in_new_span(tag) }
        if not html.is_void(tag.name) { open.push(tag) }
      }
      :end(name) => expect open.pop()?.name == name
      :comment(text) => expect not text.contains("span")
      :text(text) => for char in text.chars {
        nearest = open.last_where(settles_language)
        characters.push(Character {
          char,
          language: if nearest is some(tag) { language_of(tag) } else { none },
          is_new: nearest is some(tag) and is_new(tag),
          inside: open.filter(tag => not is_new(tag)).map(tag => tag.name),
        })
      }
    }
  }

  expect open.is_empty()
  characters
}

fn Character.is_prose(self) -> Bool {
  @char != 'λ'
    and not @inside.any(name => name is "code" | "script" | "style" | "textarea" | "math")
}

fn Character.is_letter(self) -> Bool { @is_prose() and @char is 'a'..='z' | 'ā' | 'ç' }

test "tags nest, old languages hold, and every other word gets one" (
  page: Page,
  steps: List<Step>,
) {
  source = article_of(page, steps)
  before = shown(source)
  after = shown(mark(source).text)
  expect after.map(each => (each.char, each.inside)) == before.map(each => (each.char, each.inside))
  for at, was in before {
    if was.language is not none {
      expect after[at] == was
    } else if not was.is_prose() {
      expect after[at].language is none
    } else if was.is_letter() {
      expect after[at].is_new
    }
  }
}

test "only spans are added, with the page's own codes" (page: Page, steps: List<Step>) {
  source = article_of(page, steps)
  var text = mark(source).text
  for code in [page.english, page.maori] {
    start = "<span lang=\"{code}\"" + if page.is_xhtml { " xml:lang=\"{code}\"" } else { "" }
    text = text.replace(start + ">", "").replace(start + ` data-review="">`, "")
  }

  expect text.replace("</span>", "") == source.replace("</span>", "")
}

test "end tags that are left out change nothing" (page: Page, steps: List<Step>) {
  source = article_of(page, steps)
  in_full = mark(source)
  expect mark(abbreviated(source)) == marking.Marked { ..in_full, text: abbreviated(in_full.text) }
}

test "a second run adds nothing and lists the same doubts, with any samples" (
  page: Page,
  steps: List<Step>,
) {
  source = article_of(page, steps)
  for once in [mark(source), mark(abbreviated(source))] {
    expect mark(once.text) == once
    expect marking.mark(once.text, model_of("the", "te take")) == once
  }
}

test "every doubtful word is listed" (page: Page, steps: List<Step>) {
  source = article_of(page, steps)
  article = helpers.prose_of(source)
  var doubtful = 0
  for at, verdict in context.label(article, small_model()) {
    word = article.words[at]
    if word.scope is :doubtful(_) or (word.scope == :untagged and verdict.is_doubtful) {
      doubtful += letter_count(article.written(word))
    }
  }

  listed =
    mark(source).doubts.sum(doubt => letter_count(doubt.excerpt.cut('[').1?.cut(']').0 else ""))
  expect listed == doubtful
}

fn letter_count(text: Str) -> Int { text.bytes.count(byte => byte.is_letter()) }

// Scraps of markup and text, parted by bars.
const scrap_list = "<|>|</|/>|<!--|-->|<?xml |?>|<![CDATA[|]]>|&|#|;|=|\"| |\n|'|@|.|://|1|"
  + "ā|\u{304}|\u{ad}|\u{feff}|te|the|amp|p| lang=mi|<p>|</p>|<p lang=en>|<b>|</b>|<li>|</br>|"
  + "<svg>|</svg>|<html>|<html xmlns>|</html>|<body lang=en-NZ>|<title>|</title>|<span>|</span>"

test "any soup of markup is refused, or tagged once and for all" (picks: List<u8>) {
  scraps = scrap_list.split('|').list()
  source = picks.map(pick => scraps[Int(pick) % scraps.size]).join("")
  _ = markup.read(source) catch _ { return }
  once = mark(source)
  expect mark(once.text) == once
}
