// Turns an article into the same article with language tags.
import ./context { Verdict }
import ./language { Language }
import ./markup { Document }
import ./model { Model }
import ./prose { Prose }
import ./review { Doubt }
import ./spans
import ./splice { Insertion }

pub data Marked { text: Text, doubts: List<Doubt> }

// Fails if the article's own tags don't nest.
pub fn mark(source: Str, model: Model) -> Marked {
  claim if succeeds {
    splice.without(result.text.bytes, new_tags(source, model), source.size) == some(source.bytes)
  }

  output = splice.insert_all(source, new_tags(source, model))
  text = output.into_text() else panic("a tag goes between two characters")
  doubts = review.find_doubts(text, read_back(text))
  Marked { text, doubts }
}

// Reads the output as a second run would, and stops the program if that run would have work to do.
fn read_back(output: Str) -> Prose {
  document = markup.read(output) catch _ { panic("new tags nest with the old ones") }
  article = prose.split(output, document)
  if article.words.any(word => word.scope == :untagged) { panic("every word has been tagged") }
  article
}

fn new_tags(source: Str, model: Model) -> List<Insertion> {
  document = markup.read(source)
  article = prose.split(source, document)
  verdicts = context.label(article, model)
  var insertions = List<Insertion>()
  for span in spans.plan(article.fragments, verdicts_to_tag(article, verdicts)) {
    start = article.fragments[span.first].start
    end = article.fragments[span.last].end
    insertions.push(Insertion { at: start, tag: start_tag(document, span.verdict).into_bytes() })
    insertions.push(Insertion { at: end, tag: "</span>".bytes })
  }

  insertions
}

// Returns the verdict for each fragment that has no language yet.
fn verdicts_to_tag(article: Prose, verdicts: [Verdict]) -> List<Verdict?> {
  claim result.size == article.fragments.size
  claim every at, fragment in article.fragments {
    (result[at] is none)
      == (article.words.get(fragment.word)?.scope is some(:tagged(_) | :doubtful(_)))
  }

  article.fragments.map(fragment => {
    if article.words[fragment.word].scope == :untagged {
      some(verdicts[fragment.word])
    } else {
      none
    }
  })
}

fn start_tag(document: Document, verdict: Verdict) -> Text {
  code = code_for(document, verdict.language)
  var tag = "<span lang=\"{code}\""
  if document.is_xhtml { tag.add(" xml:lang=\"{code}\"") }
  if verdict.is_doubtful { tag.add(" {markup.review_attribute}=\"\"") }
  tag + ">"
}

const code_characters = ascii_set_where(c => c is 'a'..='z' | 'A'..='Z' | '0'..='9' | '-')

// A plain "en" on a page in "en-NZ" would change the accent that it's read in.
fn code_for(document: Document, language: Language) -> Text {
  if document.page_tag is some(tag)
      and Language.of_tag(tag) == language
      and tag.bytes.all(byte => code_characters.has(byte)) {
    return tag
  }

  language.code
}
