// Turns a tagged article into the same article with a speaker's answers in it.
import ./answers { Entry }
import ./fitting { Unused }
import ./marking { Marked }
import ./markup { Scope }
import ./prose { Prose }
import ./review
import ./rewriting { Phrase, Style }
import ./splice

pub data Settled { article: Marked, unused: List<Unused> = [] }

pub fn settle(take tagged: Marked, entries: [Entry]) -> Settled {
  claim if entries.is_empty() { result.article == old tagged }
  claim if is_final(old tagged, entries) { result.article == old tagged }

  // This holds because `read_back` checks it.
  claim result.article == old tagged or is_final(result.article, entries)

  if entries.is_empty() { return Settled { article: tagged } }

  document = markup.read(tagged.text, with_guesses: true) catch _ {
    panic("a tagged article has been read back")
  }

  article = prose.split(tagged.text, document)
  fit = fitting.fit(entries, tagged.doubts, document, article)
  if fit.decisions.is_empty() { return Settled { article: tagged, unused: fit.unused } }

  // Taking out a tag can join the text around it, or end a paragraph.
  phrases = rewriting.phrases_of(fit.decisions)
  for style in Style.all {
    changes = rewriting.changes(tagged.text, document, article, phrases, style)
    text = splice.replace_all(tagged.text, changes).into_text()
      else panic("a tag goes between two characters")
    if read_back(text, article, phrases, entries) is some(settled) {
      return Settled { article: settled, unused: fit.unused }
    }
  }

  held_back = fit.decisions.map(decision => Unused { number: decision.number, reason: :unstable })
  Settled { article: tagged, unused: (fit.unused + held_back).sorted_by(each => each.number) }
}

// Its doubts are those of its text, and none of the answers fits one.
spec fn is_final(article: Marked, entries: [Entry]) -> Bool {
  markup.read(article.text, with_guesses: true) returns document
    and article.doubts == review.find_doubts(article.text, prose.split(article.text, document))
    and fitting.fit(
      entries,
      article.doubts,
      document,
      prose.split(article.text, document),
    ).decisions.is_empty()
}

pub proof fn second_run_changes_nothing(tagged: Marked, entries: [Entry]) {
  claim if settle(tagged, entries) returns once and settle(once.article, entries) returns twice {
    twice.article == once.article
  }
}

// Reads the result as a second run would. It's none if anything but the answered words' language
// has changed, or if that run would have an answer to use.
fn read_back(take text: Text, before: Prose, phrases: [Phrase], entries: [Entry]) -> Marked? {
  claim if result is some(article) { is_final(article, entries) }

  document = markup.read(text, with_guesses: true) catch _ { return none }
  after = prose.split(text, document)
  if after.text != before.text or not has_right_languages(after, before, phrases) { return none }

  doubts = review.find_doubts(text, after)
  if not fitting.fit(entries, doubts, document, after).decisions.is_empty() { return none }
  Marked { text, doubts }
}

// Words are matched by their place in the text, since two that touch become one if their languages
// come to agree.
fn has_right_languages(after: Prose, before: Prose, phrases: [Phrase]) -> Bool {
  var next = 0
  for at, word in before.words {
    while after.words.get(next) is some(passed) and passed.end <= word.start { next += 1 }
    answer = rewriting.phrase_at(phrases, at)
    expected: Scope = if answer is some(phrase) { :tagged(phrase.language) } else { word.scope }
    if after.words.get(next)?.scope != expected { return false }
  }

  after.words.all(word => word.scope != :untagged)
}
