// Lists the doubtful runs of a tagged article. They're read from its tags, so a run stays on the
// list, however often the command is run, until a speaker removes its attribute.
import printf
import ./language { Language }
import ./position { Position }
import ./prose { Prose, Word, WordRange }

// How many words are shown on each side of a run.
const context_words = 5

// `excerpt` has the run in brackets, among its neighbors.
pub data Doubt { line: Int, guess: Language?, excerpt: Text }

// Doubtful words that come together, and have the same guess.
pub data Run { words: WordRange, guess: Language? }

spec fn lists(doubt: Doubt, run: Run, article: Prose) -> Bool {
  doubt.guess == run.guess and shows(doubt.excerpt.bytes, run, article)
}

// The excerpt has all of the run's words, in brackets.
spec fn shows(excerpt: [u8], run: Run, article: Prose) -> Bool {
  first = article.words.get(run.words.first) else return false
  last = article.words.get(run.words.last) else return false
  first.start <= last.end <= article.text.size
    and excerpt.contains("[".bytes + article.text.bytes[first.start..last.end] + "]".bytes)
}

pub fn find_doubts(source: Str, article: Prose) -> List<Doubt> {
  // There's one doubt for each run, which has its guess and its words.
  claim result.size == doubtful_runs(article.words).size
  claim every at, run in doubtful_runs(article.words) { lists(result[at], run, article) }

  runs = doubtful_runs(article.words)
  var doubts = List<Doubt>(), position = Position.start(), fragment = 0
  for run in runs {
    while article.fragments[fragment].word < run.words.first { fragment += 1 }
    position = position.advanced_to(source, article.fragments[fragment].start)
    doubts.push(Doubt { line: position.line, guess: run.guess, excerpt: excerpt(article, run) })
  }

  doubts
}

spec fn is_guessed(run: Run, words: [Word]) -> Bool {
  run.words.first <= run.words.last < words.size
    and every at in run.words.first..run.words.last + 1 { words[at].scope == :doubtful(run.guess) }
}

spec fn is_in_run(at: Int, runs: [Run]) -> Bool {
  any run in runs { run.words.first <= at <= run.words.last }
}

pub fn doubtful_runs(words: [Word]) -> List<Run> {
  // Every doubtful word is in a run, no other word is, and none is in two.
  claim every at in 0..words.size {
    if words[at].scope is :doubtful(_) { is_in_run(at, result) }
  }

  claim every run in result { is_guessed(run, words) }
  claim every at in 1..result.size { result[at - 1].words.last < result[at].words.first }

  var runs = List<Run>(), first = 0
  while first < words.size {
    var last = first
    if words[first].scope is :doubtful(guess) {
      while goes_on(words, last + 1) and words[last + 1].scope == :doubtful(guess) { last += 1 }

      runs.push(Run { words: WordRange { first, last }, guess })
    }

    first = last + 1
  }

  runs
}

// Whether there's a word at `at`, in the same passage as the one before it.
fn goes_on(words: [Word], at: Int) -> Bool { words.get(at) is some(word) and word.gap != :passage }

fn excerpt(article: Prose, run: Run) -> Text {
  claim shows(result.bytes, run, article)

  WordRange { first, last } = run.words
  words = article.words
  var from = first, to = last
  while from > first - context_words and goes_on(words, from) { from -= 1 }
  while to < last + context_words and goes_on(words, to + 1) { to += 1 }

  before = article.text[words[from].start..words[first].start]
  doubted = article.text[words[first].start..words[last].end]
  after = article.text[words[last].end..words[to].end]
  opening = if goes_on(words, from) { "… " } else { "" }
  closing = if goes_on(words, to + 1) { " …" } else { "" }
  "{opening}{before}[{doubted}]{after}{closing}"
}

spec fn lines_for(name: Str, doubts: [Doubt]) -> [u8] {
  doubts.flat_map(doubt => {
    guess: Str = match doubt.guess {
      some(:maori) => "Māori"
      some(:english) => "English"
      none => "Another language"
    }

    "{name}:{doubt.line}: {guess}? {doubt.excerpt}\n".bytes
  })
}

// Returns a line for each doubt, in the form that editors can jump to.
pub fn listing(name: Str, doubts: [Doubt]) -> Text {
  claim result.bytes == lines_for(printf.replace_control_chars(name), doubts)

  shown_name = printf.replace_control_chars(name)
  var text = ""
  for doubt in doubts {
    guess = doubt.guess?.title else "Another language"
    text.add("{shown_name}:{doubt.line}: {guess}? {doubt.excerpt}\n")
  }

  text
}
