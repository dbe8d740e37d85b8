// Answers to the doubts of generated articles.
import ../fitting
import ../helpers { prose_of }
import ../language { Language }
import ../markup
import ../review
import ../settling
import ./articles { Page, Step, article_of, mark }
import ./judge { letters_of, shown, without_spans }
import ./replies { Reply, answered, reply_to }

test "answers give their words a sure language, and change nothing else" (
  page: Page,
  steps: List<Step>,
  replies: List<Reply>,
) {
  marked = mark(article_of(page, steps))
  entries = answered(marked, replies)
  settled = settling.settle(marked, entries)
  expect without_spans(settled.article.text, page) == without_spans(marked.text, page)
  expect settling.settle(settled.article, entries).article == settled.article
  expect mark(settled.article.text) == settled.article

  before = shown(marked.text)
  after = shown(settled.article.text)
  expect after.map(each => (each.char, each.inside)) == before.map(each => (each.char, each.inside))

  var expected = before.filter(each => each.is_letter())
  var guessed =
    List.filled_by(expected.size, at => at).filter(at => expected[at].is_guess).reversed()
  article = prose_of(marked.text)
  for doubt, run in review.doubtful_runs(article.words) {
    var given = List<(Int, Language?)>()
    languages = reply_to(doubt, replies).languages(run.words.size())
    for at, word in article.words[run.words.first..run.words.last + 1] {
      for _ in letters_of(article.written(word)) {
        given.push((guessed.pop() else panic("each letter is a guess"), languages.get(at)))
      }
    }

    is_editors = given.any(((at, _)) => not expected[at].is_new)
    expect settled.unused.has(fitting.Unused { number: doubt + 1, reason: :editors_markup })
      == (is_editors and not languages.is_empty())
    for (at, answer) in given {
      if is_editors or answer is none { continue }
      expected[at].language = if answer == :maori { page.maori } else { page.english }
      expected[at].is_guess = false
    }
  }

  expect after.filter(each => each.is_letter()) == expected
}

test "an answer leaves every byte before and after its run's spans" (
  page: Page,
  steps: List<Step>,
  pick: u8,
) {
  marked = mark(article_of(page, steps))
  if marked.doubts.is_empty() { return }

  chosen = Int(pick) % marked.doubts.size
  var replies = List.filled(marked.doubts.size, Reply.unanswered)
  replies[chosen] = :by_word(:english, [:maori])
  settled = settling.settle(marked, answered(marked, replies)).article.text

  article = prose_of(marked.text)
  run = review.doubtful_runs(article.words)[chosen].words
  parts = article.fragments.filter(fragment => run.first <= fragment.word <= run.last)
  before = marked.text[..parts[0].start]
  after = marked.text[parts[parts.size - 1].end..]
  expect settled.starts_with(before.cut_last('<').0)
  expect settled.ends_with(after.trim_prefix("</span>"))
}

table Wrap   | source: Str {
  unwrapped  | ""
  line_feed  | "\n"
  windows    | "\r\n  "
  empty_line | "\n\n"
}

// Breaks lines inside the spans' start and end tags, as a formatter might.
fn wrapped(article: Str, wraps: [Wrap]) -> Text {
  var text = ""
  for at, part in article.split_text("span") {
    if at > 0 { text.add("span" + wraps[at % wraps.size].source) }
    text.add(part)
  }

  text
}

// Returns what's on each line, leaving out all that's between a `<` and a `>`.
fn text_by_line(article: Str) -> List<Text> {
  var text = "", is_in_tag = false
  for char in article.chars {
    if char == '<' { is_in_tag = true }
    if char == '\n' or not is_in_tag { text.push_char(char) }
    if char == '>' { is_in_tag = false }
  }

  text.split('\n').map(line => "{line}")
}

test "answers move no word to another line, however the tags are wrapped" (
  page: Page,
  steps: List<Step>,
  wraps: List<Wrap>,
  replies: List<Reply>,
) {
  // A `<` that's only text would hide the words after it from `text_by_line`.
  source = article_of(page, steps).replace("< ", "&lt; ")
  marked = mark(wrapped(mark(source).text, wraps + [:line_feed]))
  settled = settling.settle(marked, answered(marked, replies))
  expect settled.unused.all(each => each.reason == :editors_markup)
  expect text_by_line(settled.article.text) == text_by_line(marked.text)
}

const guess_scraps = "<|/|?|!--|&|#97;|not|'|1| | |\n|te|the|a|<b>|</b>|<hr>|<p>|<p lang=mi>|@|.|"
  + "<i lang=en>a</i>|<i lang=mi data-review>a</i>|\u{304}|<span\nlang=en data-review>a b</span\n>"

test "any soup in and around guess spans is settled once and for all" (
  groups: List<(Bool, List<u8>)>,
  replies: List<Reply>,
) {
  scraps = guess_scraps.split('|').list()
  var source = ""
  for (is_guess, picks) in groups {
    text = picks.first_items(6).map(pick => scraps[Int(pick) % scraps.size]).join("")
    part = if is_guess { "<span lang=en data-review>{text}</span>" } else { text }
    _ = markup.read(source + part) catch _ { continue }
    source.add(part)
  }

  marked = mark(source)
  entries = answered(marked, replies)
  once = settling.settle(marked, entries)
  expect once.unused.all(each => each.reason == :editors_markup)
  expect prose_of(once.article.text).text == prose_of(marked.text).text
  expect settling.settle(mark(once.article.text), entries).article == once.article
}
