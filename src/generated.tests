// Tries the main rules on generated articles. The library's tokenizer is the judge, so that a
// mistake in our own reader can't hide itself.
import html
import ./answers
import ./articles { Bit, Page, Step, abbreviated, article_of }
import ./context
import ./fitting
import ./helpers { headwords_of, model_of }
import ./language { Language }
import ./marking
import ./markup
import ./model { Model }
import ./prose
import ./review
import ./settling

fn small_model() -> Model {
  model_of("te whānau me te take", "the family will take the boat")
}

fn mark(source: Str) -> marking.Marked { marking.mark(source, small_model()) }

// What's shown of one character: its language, and the existing elements around it.
data Character { char: Char, language: Text?, is_new: Bool, is_guess: Bool, inside: List<Text> }

fn is_new(tag: html.Tag) -> Bool { tag.name == "span" and tag.get("old") is none }

fn language_of(tag: html.Tag) -> Str? { tag.get("xml:lang") else tag.get("lang") }

// English or Māori on the page is only a default, and an undecided value there says nothing.
fn settles_language(tag: html.Tag) -> Bool {
  language_of(tag) is some(code)
    and not (tag.name is "html" | "body" and code is "en-NZ" | "mi-NZ" | "" | "mi_NZ")
}

fn may_be_in_new_span(tag: html.Tag) -> Bool {
  tag.name is "b" | "i" | "span" | "br"
    and not tag.attributes.any(((name, _)) => name is "lang" | "xml:lang" | "title" | "aria-label")
}

// Fails the test if an end tag doesn't close the innermost element, or if a new span holds a tag
// that it shouldn't.
fn shown(source: Str) -> List<Character> {
  var characters = List<Character>(), open = List<html.Tag>()
  for token in html.tokens(source) {
    match token {
      :start(tag) => {
        if open.any(is_new) { expect may_be_in_new_span(tag) }
        if not html.is_void(tag.name) { open.push(tag) }
      }
      :end(name) => expect open.pop()?.name == name
      :comment(text) => expect not text.contains("span")
      :text(text) => for char in text.chars {
        nearest = open.last_where(settles_language)
        characters.push(Character {
          char,
          language: if nearest is some(tag) { language_of(tag) } else { none },
          is_new: nearest is some(tag) and is_new(tag),
          is_guess: nearest?.get("data-review") is not none,
          inside: open.filter(tag => not is_new(tag)).map(tag => tag.name),
        })
      }
    }
  }

  expect open.is_empty()
  characters
}

fn Character.is_prose(self) -> Bool {
  @char != 'λ'
    and not @inside.any(name => name is "code" | "script" | "style" | "textarea" | "math")
}

fn is_letter(char: Char) -> Bool { char is 'a'..='z' | 'ā' | 'ç' }

fn Character.is_letter(self) -> Bool { @is_prose() and is_letter(@char) }

test "tags nest, old languages hold, and every other word gets one" (
  page: Page,
  steps: List<Step>,
) {
  source = article_of(page, steps)
  before = shown(source)
  after = shown(mark(source).text)
  expect after.map(each => (each.char, each.inside)) == before.map(each => (each.char, each.inside))
  for at, was in before {
    if was.language is not none {
      expect after[at] == was
    } else if not was.is_prose() {
      expect after[at].language is none
    } else if was.is_letter() {
      expect after[at].is_new
    }
  }
}

test "only spans are added, with the page's own codes" (page: Page, steps: List<Step>) {
  source = article_of(page, steps)
  expect without_spans(mark(source).text, page) == source.replace("</span>", "")
}

// Takes out each start tag that's written as the command writes it, and every `</span>`.
fn without_spans(article: Str, page: Page) -> Text {
  var text = "{article}"
  for code in [page.english, page.maori] {
    start = "<span lang=\"{code}\"" + if page.is_xhtml { " xml:lang=\"{code}\"" } else { "" }
    text = text.replace(start + ">", "").replace(start + ` data-review="">`, "")
  }

  text.replace("</span>", "")
}

test "end tags that are left out change nothing" (page: Page, steps: List<Step>) {
  source = article_of(page, steps)
  in_full = mark(source)
  expect mark(abbreviated(source)) == marking.Marked { ..in_full, text: abbreviated(in_full.text) }
}

test "an undecided page gets the spans and doubts of one with no language" (
  is_xhtml: Bool,
  steps: List<Step>,
) {
  source = article_of(if is_xhtml { :declared } else { :whole }, steps)
  plain = mark(source)
  for (on_html, on_body) in [
    (" lang=''", ""),
    ("", " lang=' UND '"),
    (" lang='en-NZ' xml:lang='mul'", ""),
    (" lang='fr'", " lang='en_NZ'"),
    (" lang='mi-NZ'", " xml:lang='mi_NZ' data-review=''"),
  ] {
    expect mark(with_attributes(source, on_html, on_body))
      == marking.Marked { ..plain, text: with_attributes(plain.text, on_html, on_body) }
  }
}

fn with_attributes(page: Str, on_html: Str, on_body: Str) -> Text {
  page.replace("<html>", "<html{on_html}>").replace("<body>", "<body{on_body}>")
}

fn scopes_in(source: Str) -> List<markup.Scope> {
  helpers.prose_of(source).words.map(word => word.scope)
}

// A browser passes over these end tags.
test "</body> and </html> end no language in HTML" (
  page: Page,
  steps: List<Step>,
  footer: List<Step>,
) {
  if page.is_xhtml { return }

  paragraph = each("", "<p lang='mi'>")
  body = abbreviated(article_of(page, steps)) + " " + paragraph
  rest = " te " + article_of(:fragment, footer)
  expect scopes_in(body + each("</body>", "</html>", "</body></html>") + rest)
    == scopes_in(body + rest)
}

test "a pasted page changes no language around it" (page: Page, steps: List<Step>) {
  if page.is_xhtml { return }

  pasted = article_of(page, steps)
  quoted = "<blockquote lang='fr'>{pasted} te</blockquote>"
  expect mark(quoted).text == quoted
  expect scopes_in("<div>{pasted} te</div>").last() == :untagged
}

// No start tag ends an element that HTML doesn't define, and such an element ends no other.
test "wherever a page is pasted, it's read as if an element of its own held it" (
  page: Page,
  before: List<Step>,
  after: List<Step>,
  pasted_page: Page,
  pasted_steps: List<Step>,
) {
  if page.is_xhtml or pasted_page == :fragment { return }

  // The page takes the place of each comment. With no <body> tag, words begin the outer body.
  start = if page == :fragment { "<html lang='en'>te " } else { "" }
  outer = start + article_of(page, before + [:add(:comment, [])] + after)
  stray = if pasted_page.is_xhtml { "" } else { "</p></li></td>" }
  pasted =
    article_of(pasted_page, pasted_steps).replace("</body ></html >", "{stray}</body></html>")
  bare = outer.replace(Bit.comment.source, "{pasted} te ")
  held = outer.replace(Bit.comment.source, "<entry>{pasted}</entry> te ")
  for (source, model) in [(bare, held), (abbreviated(bare), abbreviated(held))] {
    expected = mark(model)
    expect mark(source) == marking.Marked {
      ..expected,
      text: expected.text.replace("<entry>", "").replace("</entry>", ""),
    }
  }
}

table Aside     | source: Str {
  comment       | "<!-- a -->"
  long_comment  | "<!--\n\n-->"
  cdata         | "<![CDATA[ a ]]>"
  instruction   | "<?page 2?>"
  doctype       | "<!DOCTYPE html>"
  empty_end_tag | "</>"
}

test "markup that isn't shown parts words no more on its own line than at the end of one" (
  page: Page,
  before: List<Step>,
  after: List<Step>,
  first: Aside,
  more: List<Aside>,
) {
  source = article_of(page, before + [:add(:comment, [])] + after)
  asides = ([first] + more).map(aside => aside.source)
  for line_end in ["\n", " \r\n\t"] {
    same_line = source.replace(Bit.comment.source, "the {asides.join("")}{line_end}")
    own_lines = source.replace(Bit.comment.source, "the{line_end}{asides.join(line_end)}{line_end}")
    expect helpers.prose_of(own_lines).words == helpers.prose_of(same_line).words
  }
}

// What a recording may hold, and still have no word.
table Wordless | source: Str {
  void         | "<source src='a'/>"
  block        | "<div><p></p></div>"
  unknown      | "<path lang='fr'></path>"
  bold         | "<b></b>"
  empty_line   | "\n\n"
  time         | "(1:20) "
  greek        | "λ "
  address      | "www.a.nz "
  code         | "<code>te</code>"
  figure       | "<svg><text>te</text></svg>"
  recording    | "<video><track/></video>"
}

test "whatever it holds, a recording or a figure with no words parts its neighbors as <img> does" (
  page: Page,
  before: List<Step>,
  after: List<Step>,
  contents: List<Wordless>,
) {
  source = article_of(page, before + [:add(:comment, [])] + after)
  expected = mark(source.replace(Bit.comment.source, "<img/>")).text
  gaps = helpers.prose_of(expected).words.map(word => word.gap)
  for name in "audio video picture svg math svg:svg m:math".words() {
    media = "<{name}>{contents.map(each => each.source).join("")}</{name}>"
    marked = mark(source.replace(Bit.comment.source, media)).text
    expect marked == expected.replace("<img/>", media)
    expect helpers.prose_of(marked).words.map(word => word.gap) == gaps
  }
}

test "a second run adds nothing and lists the same doubts, with any samples" (
  page: Page,
  steps: List<Step>,
) {
  source = article_of(page, steps)
  for once in [mark(source), mark(abbreviated(source))] {
    expect mark(once.text) == once
    expect marking.mark(once.text, model_of("the", "te take")) == once
  }
}

fn letters_of(text: Str) -> List<Char> { text.char_list().filter(is_letter) }

test "each new span shows its words' verdict" (page: Page, steps: List<Step>) {
  source = article_of(page, steps)
  article = helpers.prose_of(source)
  var expected = List<(Char, Text?, Bool)>()
  for at, verdict in context.label(article, small_model()) {
    if article.words[at].scope != :untagged { continue }
    code = if verdict.language == :maori { page.maori } else { page.english }
    for letter in letters_of(article.written(article.words[at])) {
      expected.push((letter, code, verdict.is_doubtful))
    }
  }

  tagged = shown(mark(source).text).filter(each => each.is_new and each.is_letter())
  expect tagged.map(each => (each.char, each.language, each.is_guess)) == expected
}

fn title_of(code: Str?) -> Str {
  match code else "" {
    "mi" | "mi-NZ" => "Māori"
    "en" | "en-NZ" => "English"
    else => "Another language"
  }
}

test "the list has just the guesses, in order, each with its line" (page: Page, steps: List<Step>) {
  marked = mark(article_of(page, steps))
  var guessed = Deque<(Character, Int)>(), line = 1
  for each in shown(marked.text) {
    if each.char == '\n' { line += 1 }
    if each.is_guess and each.is_letter() { guessed.push_back((each, line)) }
  }

  for entry in review.listing("a", marked.doubts).lines() {
    letters = letters_of(entry.cut('[').1?.cut(']').0 else "")
    expect not letters.is_empty()
    for at, letter in letters {
      (character, its_line) = guessed.pop_front() else panic("{entry} isn't a guess")
      expect letter == character.char
      expect entry.contains(": {title_of(character.language)}? ")
      if at == 0 { expect entry.starts_with("a:{its_line}: ") }
    }
  }

  expect guessed.is_empty()
}

type Reply = unanswered | whole(Language) | by_word(Language, List<Language>)

// Returns the languages that a reply gives a run's words, which is none if it's unanswered.
fn Reply.languages(self, words: Int) -> List<Language> {
  match self {
    :unanswered => []
    :whole(language) => List.filled(words, language)
    :by_word(first, more) => List.filled_by(words, at => ([first] + more)[at % (more.size + 1)])
  }
}

fn reply_to(doubt: Int, replies: [Reply]) -> Reply {
  if replies.is_empty() { :by_word(:maori, [:english]) } else { replies[doubt % replies.size] }
}

// Answers the article's list as a speaker would, and reads that back.
fn answered(marked: marking.Marked, replies: [Reply]) -> List<answers.Entry> {
  runs = review.doubtful_runs(helpers.prose_of(marked.text).words)
  var list = ""
  for at, doubt in marked.doubts {
    label: Text = match reply_to(at, replies) {
      :unanswered => "English?"
      :whole(language) => "{language.title}!"
      reply =>
        reply.languages(runs[at].last - runs[at].first + 1).map(each => each.code).join(" ") + "!"
    }

    list.add("a:{doubt.line}: {label} {doubt.excerpt}\n")
  }

  answers.read(list, ["a"])
}

test "answers give their words a sure language, and change nothing else" (
  page: Page,
  steps: List<Step>,
  replies: List<Reply>,
) {
  marked = mark(article_of(page, steps))
  entries = answered(marked, replies)
  settled = settling.settle(marked, entries)
  expect without_spans(settled.article.text, page) == without_spans(marked.text, page)
  expect settling.settle(settled.article, entries).article == settled.article
  expect mark(settled.article.text) == settled.article

  before = shown(marked.text)
  after = shown(settled.article.text)
  expect after.map(each => (each.char, each.inside)) == before.map(each => (each.char, each.inside))

  var expected = before.filter(each => each.is_letter())
  var guessed =
    List.filled_by(expected.size, at => at).filter(at => expected[at].is_guess).reversed()
  article = helpers.prose_of(marked.text)
  for doubt, run in review.doubtful_runs(article.words) {
    var given = List<(Int, Language?)>()
    languages = reply_to(doubt, replies).languages(run.last - run.first + 1)
    for at, word in article.words[run.first..run.last + 1] {
      for _ in letters_of(article.written(word)) {
        given.push((guessed.pop() else panic("each letter is a guess"), languages.get(at)))
      }
    }

    is_editors = given.any(((at, _)) => not expected[at].is_new)
    expect settled.unused.has(fitting.Unused { number: doubt + 1, reason: :editors_markup })
      == (is_editors and not languages.is_empty())
    for (at, answer) in given {
      if is_editors or answer is none { continue }
      expected[at].language = if answer == :maori { page.maori } else { page.english }
      expected[at].is_guess = false
    }
  }

  expect after.filter(each => each.is_letter()) == expected
}

test "an answer leaves every byte before and after its run's spans" (
  page: Page,
  steps: List<Step>,
  pick: u8,
) {
  marked = mark(article_of(page, steps))
  if marked.doubts.is_empty() { return }

  chosen = Int(pick) % marked.doubts.size
  var replies = List.filled(marked.doubts.size, Reply.unanswered)
  replies[chosen] = :by_word(:english, [:maori])
  settled = settling.settle(marked, answered(marked, replies)).article.text

  article = helpers.prose_of(marked.text)
  run = review.doubtful_runs(article.words)[chosen]
  parts = article.fragments.filter(fragment => run.first <= fragment.word <= run.last)
  before = marked.text[..parts[0].start]
  after = marked.text[parts[parts.size - 1].end..]
  expect settled.starts_with(before.cut_last('<').0)
  expect settled.ends_with(after.trim_prefix("</span>"))
}

table Wrap   | source: Str {
  unwrapped  | ""
  line_feed  | "\n"
  windows    | "\r\n  "
  empty_line | "\n\n"
}

// Breaks lines inside the spans' start and end tags, as a formatter might.
fn wrapped(article: Str, wraps: [Wrap]) -> Text {
  var text = ""
  for at, part in article.split_text("span") {
    if at > 0 { text.add("span" + wraps[at % wraps.size].source) }
    text.add(part)
  }

  text
}

// Returns what's on each line, leaving out all that's between a `<` and a `>`.
fn text_by_line(article: Str) -> List<Text> {
  var text = "", is_in_tag = false
  for char in article.chars {
    if char == '<' { is_in_tag = true }
    if char == '\n' or not is_in_tag { text.push_char(char) }
    if char == '>' { is_in_tag = false }
  }

  text.split('\n').map(line => "{line}")
}

test "answers move no word to another line, however the tags are wrapped" (
  page: Page,
  steps: List<Step>,
  wraps: List<Wrap>,
  replies: List<Reply>,
) {
  // A `<` that's only text would hide the words after it from `text_by_line`.
  source = article_of(page, steps).replace("< ", "&lt; ")
  marked = mark(wrapped(mark(source).text, wraps + [:line_feed]))
  settled = settling.settle(marked, answered(marked, replies))
  expect settled.unused.all(each => each.reason == :editors_markup)
  expect text_by_line(settled.article.text) == text_by_line(marked.text)
}

// Returns the letters in each element that can set off a headword, counted from the article's
// first.
fn set_off_letters(source: Str) -> List<(Int, Int)> {
  is_counted = shown(source).map(each => each.is_letter())
  var found = List<(Int, Int)>(), starts = List<Int>(), chars = 0, letters = 0
  for token in html.tokens(source) {
    match token {
      :start(tag) => if not html.is_void(tag.name) { starts.push(letters) }
      :end(name) => {
        start = starts.pop() else panic("every tag nests")
        if name is "h2" | "dt" | "b" | "i" { found.push((start, letters)) }
      }
      :comment(_) => {}
      :text(text) => for _ in text.chars {
        if is_counted[chars] { letters += 1 }
        chars += 1
      }
    }
  }

  found
}

// Returns the word that each of the article's letters is in.
fn word_of_each_letter(article: prose.Prose) -> List<Int> {
  List
    .filled_by(article.words.size, at => at)
    .flat_map(at => letters_of(article.written(article.words[at])).map(_ => at))
}

// Returns each word that has a letter in `from..to`, as it's written.
fn wording(article: prose.Prose, from: Int, to: Int) -> Text {
  var words = copy word_of_each_letter(article)[from..to]
  words.dedup()
  words.map(at => article.written(article.words[at])).join(" ")
}

fn spellings_of(text: Str) -> List<Text> {
  text.words().map(word => "{prose.spelling(word).trim_chars("'")}")
}

test "a headword that's set off is sure Māori, and every other letter is as without it" (
  page: Page,
  steps: List<Step>,
  left_out: List<Bool>,
) {
  source = article_of(page, steps)
  article = helpers.prose_of(source)
  elements = set_off_letters(source).filter(((from, to)) => from < to)
  var texts: List<Text> = ["the", "whaka"]
  for at, (from, to) in elements {
    if left_out.get(at) != true { texts.push(wording(article, from, to)) }
  }

  word_of = word_of_each_letter(article)
  var expected = shown(mark(source).text).filter(each => each.is_letter())
  for (from, to) in elements {
    is_whole = word_of.get(from - 1) != word_of[from] and word_of.get(to) != word_of[to - 1]
    is_named = texts.map(text => spellings_of(text)).has(spellings_of(wording(article, from, to)))
    if not is_whole or not is_named { continue }

    for edit letter in expected[from..to] {
      if letter.is_new {
        letter = Character { ..letter, language: page.maori, is_guess: false }
      }
    }
  }

  named = headwords_of(texts.map(text => text[..]))
  once = marking.mark(source, small_model(), named)
  expect shown(once.text).filter(each => each.is_letter()) == expected
  expect without_spans(once.text, page) == source.replace("</span>", "")
  expect marking.mark(once.text, small_model(), named) == once
  expect marking.mark(abbreviated(source), small_model(), named).text == abbreviated(once.text)

  entries = answered(once, [])
  settled = settling.settle(once, entries).article
  expect settling.settle(marking.mark(settled.text, small_model(), named), entries).article
    == settled
}

// Scraps of markup and text, parted by bars.
const scrap_list = "<|>|</|/>|<!--|-->|<?xml |?>|<![CDATA[|]]>|&|#|;|=|\"| |\n|'|@|.|://|www|—|1|"
  + "ā|\u{304}|\u{ad}|\u{feff}|te|the|amp|p| lang=mi|<p>|</p>|<p lang=en>|<b>|</b>|<li>|</br>|"
  + "<svg>|</svg>|<html>|<html xmlns>|</html>|<body lang=en-NZ>|<title>|</title>|<span>|</span>"

test "any soup of markup is refused, or tagged once and for all" (picks: List<u8>) {
  scraps = scrap_list.split('|').list()
  source = picks.map(pick => scraps[Int(pick) % scraps.size]).join("")
  _ = markup.read(source) catch _ { return }
  once = mark(source)
  expect mark(once.text) == once
}

const guess_scraps = "<|/|?|!--|&|#97;|not|'|1| | |\n|te|the|a|<b>|</b>|<hr>|<p>|<p lang=mi>|@|.|"
  + "<i lang=en>a</i>|<i lang=mi data-review>a</i>|\u{304}|<span\nlang=en data-review>a b</span\n>"

test "any soup in and around guess spans is settled once and for all" (
  groups: List<(Bool, List<u8>)>,
  replies: List<Reply>,
) {
  scraps = guess_scraps.split('|').list()
  var source = ""
  for (is_guess, picks) in groups {
    text = picks.first_items(6).map(pick => scraps[Int(pick) % scraps.size]).join("")
    part = if is_guess { "<span lang=en data-review>{text}</span>" } else { text }
    _ = markup.read(source + part) catch _ { continue }
    source.add(part)
  }

  marked = mark(source)
  entries = answered(marked, replies)
  once = settling.settle(marked, entries)
  expect once.unused.all(each => each.reason == :editors_markup)
  expect helpers.prose_of(once.article.text).text == helpers.prose_of(marked.text).text
  expect settling.settle(mark(once.article.text), entries).article == once.article
}
