// Turns a tagged article into the same article with a speaker's answers in it.
import ./answers { Entry }
import ./fitting { Unused }
import ./marking { Marked }
import ./markup
import ./prose
import ./review
import ./rewriting
import ./splice

pub data Settled { article: Marked, unused: List<Unused> = [] }

pub fn settle(take tagged: Marked, entries: [Entry]) -> Settled {
  if entries.is_empty() { return Settled { article: tagged } }

  document = markup.read(tagged.text) catch _ { panic("a tagged article has been read back") }
  article = prose.split(tagged.text, document)
  fit = fitting.fit(entries, tagged.text, document, article)
  if fit.decisions.is_empty() { return Settled { article: tagged, unused: fit.unused } }

  changes = rewriting.changes(rewriting.phrases_of(fit.decisions), document, article)
  text = splice.replace_all(tagged.text, changes).into_text()
    else panic("a tag goes between two characters")
  after = prose.split(text, markup.read(text) catch _ { panic("new tags nest with the old ones") })
  doubts = review.find_doubts(text, after)
  Settled { article: Marked { text, doubts }, unused: fit.unused }
}
