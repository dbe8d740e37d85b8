// Lists the doubtful runs of a tagged article. They're read from its tags, so a run stays on the
// list, however often the command is run, until a speaker removes its attribute.
import printf
import ./language { Language }
import ./position { Position }
import ./prose { Prose, Word }

// How many words are shown on each side of a run.
const context_words = 5

// `excerpt` has the run in brackets, among its neighbors.
pub data Doubt { line: Int, guess: Language?, excerpt: Text }

pub fn find_doubts(source: Str, article: Prose) -> List<Doubt> {
  var doubts = List<Doubt>(), position = Position.start(), listed = 0
  for fragment in article.fragments {
    first = fragment.word
    if first < listed { continue }
    :doubtful(guess) = article.words[first].scope else continue
    listed = first + 1
    while goes_on(article.words, listed) and article.words[listed].scope == :doubtful(guess) {
      listed += 1
    }

    position = position.advanced_to(source, fragment.start)
    doubts.push(Doubt { line: position.line, guess, excerpt: excerpt(article, first, listed - 1) })
  }

  doubts
}

// Whether there's a word at `at`, in the same passage as the one before it.
fn goes_on(words: [Word], at: Int) -> Bool { words.get(at) is some(word) and word.gap != :passage }

fn excerpt(article: Prose, first: Int, last: Int) -> Text {
  words = article.words
  var from = first, to = last
  while from > first - context_words and goes_on(words, from) { from -= 1 }
  while to < last + context_words and goes_on(words, to + 1) { to += 1 }

  before = article.text[words[from].start..words[first].start]
  run = article.text[words[first].start..words[last].end]
  after = article.text[words[last].end..words[to].end]
  opening = if goes_on(words, from) { "… " } else { "" }
  closing = if goes_on(words, to + 1) { " …" } else { "" }
  "{opening}{before}[{run}]{after}{closing}"
}

// Returns a line for each doubt, in the form that editors can jump to.
pub fn listing(name: Str, doubts: [Doubt]) -> Text {
  shown_name = printf.replace_control_chars(name)
  var text = ""
  for doubt in doubts {
    guess = doubt.guess?.title else "Another language"
    text.add("{shown_name}:{doubt.line}: {guess}? {doubt.excerpt}\n")
  }

  text
}
