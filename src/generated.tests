// Tries the main rules on generated articles. The library's tokenizer is the judge, so that a
// mistake in our own reader can't hide itself.
import html
import ./context
import ./helpers { model_of }
import ./marking
import ./markup
import ./model { Model }

table Bit    | source: Str {
  maori      | "whānau "
  english    | "the "
  both       | "take "
  half_word  | "whaka"
  strange    | "ça"
  decomposed | "a\u{304}"
  reference  | "&#257;"
  unfinished | "&not"
  ampersand  | "&"
  apostrophe | "'"
  number     | "1"
  stop       | ". "
  less_than  | "< "
  empty_line | "\r\n\r\n"
  greek      | "λ"
  comment    | "<!-- <b> te -->"
  line_break | "<br>"
  picture    | `<img alt="a > b">`
  script     | "<script>te <b></script>"
}

// Each of these is written with the attribute `old`, which tells it from a new tag.
table Wrapper | name: Str | attributes: Str {
  bold        | "b"       | ""
  span        | "span"    | " class='x'"
  block       | "div"     | ""
  code        | "code"    | ""
  maori       | "span"    | " lang='mi'"
  english     | "div"     | " lang='en'"
  french      | "i"       | " lang='fr'"
}

type Step = add(Bit) | open(Wrapper) | close

fn article_of(steps: [Step]) -> Text {
  var article = "", open = List<Wrapper>()
  for step in steps {
    match step {
      :add(bit) => article.add(bit.source)
      :open(wrapper) => {
        article.add("<{wrapper.name}{wrapper.attributes} old>")
        open.push(wrapper)
      }
      :close => if open.pop() is some(wrapper) { article.add("</{wrapper.name}>") }
    }
  }

  while open.pop() is some(wrapper) { article.add("</{wrapper.name}>") }
  article
}

fn small_model() -> Model {
  model_of("te whānau me te take", "the family will take the boat")
}

fn mark(source: Str) -> marking.Marked { marking.mark(source, small_model()) }

// What's shown of one character: its language, and the existing elements around it.
data Character { char: Char, language: Text?, is_new: Bool, inside: List<Text> }

// Fails the test if an end tag doesn't close the innermost element.
fn shown(source: Str) -> List<Character> {
  var characters = List<Character>(), open = List<html.Tag>()
  for token in html.tokens(source) {
    match token {
      :start(tag) => if not html.is_void(tag.name) { open.push(tag) }
      :end(name) => expect open.pop()?.name == name
      :comment(_) => {}
      :text(text) => for char in text.chars {
        nearest = open.last_where(tag => tag.get("lang") is not none)
        characters.push(Character {
          char,
          language: nearest?.get("lang"),
          is_new: nearest is some(tag) and tag.get("old") is none,
          inside: open
            .filter(tag => tag.name != "span" or tag.get("old") is not none)
            .map(tag => tag.name),
        })
      }
    }
  }

  expect open.is_empty()
  characters
}

test "tags nest, old languages hold, and every other word gets one" (steps: List<Step>) {
  source = article_of(steps)
  before = shown(source)
  after = shown(mark(source).text)
  expect after.map(each => (each.char, each.inside)) == before.map(each => (each.char, each.inside))
  for at, was in before {
    if was.language is not none {
      expect after[at] == was
    } else if was.inside.has("code") or was.inside.has("script") or was.char == 'λ' {
      expect after[at].language is none
    } else if was.char is 'a'..='z' | 'ā' | 'ç' {
      expect after[at].is_new
    }
  }
}

test "a second run adds nothing and lists the same doubts, with any samples" (steps: List<Step>) {
  once = mark(article_of(steps))
  expect mark(once.text) == once
  expect marking.mark(once.text, model_of("the", "te take")) == once
}

test "every doubtful word is listed" (steps: List<Step>) {
  source = article_of(steps)
  article = helpers.prose_of(source)
  var doubtful = 0
  for at, verdict in context.label(article, small_model()) {
    word = article.words[at]
    if word.scope == :untagged and verdict.is_doubtful {
      doubtful += letter_count(article.written(word))
    }
  }

  listed =
    mark(source).doubts.sum(doubt => letter_count(doubt.excerpt.cut('[').1?.cut(']').0 else ""))
  expect listed == doubtful
}

fn letter_count(text: Str) -> Int { text.bytes.count(byte => byte.is_letter()) }

// Scraps of markup and text, parted by bars.
const scrap_list = "<|>|</|/>|<!--|-->|<?xml |?>|<![CDATA[|]]>|&|#|;|=|\"| |\n|'|@|.|://|1|"
  + "ā|\u{304}|\u{ad}|\u{feff}|te|the|amp|p| lang=mi|<p>|</p>|<p lang=en>|<b>|</b>|<li>|</br>|"
  + "<svg>|</svg>|<html>|<html xmlns>|</html>|<body lang=en-NZ>|<title>|</title>|<span>|</span>"

test "any soup of markup is refused, or tagged once and for all" (picks: List<u8>) {
  scraps = scrap_list.split('|').list()
  source = picks.map(pick => scraps[Int(pick) % scraps.size]).join("")
  _ = markup.read(source) catch _ { return }
  once = mark(source)
  expect mark(once.text) == once
}
