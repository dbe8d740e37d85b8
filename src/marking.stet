// Turns an article into the same article with language tags.
import ./context { Verdict }
import ./headwords { Headword }
import ./markup { Document }
import ./model { Model }
import ./prose { Fragment, Prose }
import ./review { Doubt }
import ./spans { Span }
import ./splice { Insertion }
import ./tags

pub data Marked { text: Text, doubts: List<Doubt> }

// Fails if the article's own tags don't nest.
pub fn mark(source: Str, model: Model, named: [Headword] = []) -> Marked {
  claim if markup.read(source) returns _ { succeeds }

  claim if succeeds {
    splice.without(result.text.bytes, new_tags(source, model, named), source.size)
      == some(source.bytes)
  }

  // An article with no untagged word comes back as it was.
  claim if succeeds and is_all_tagged(prose_in(source)) { result.text == source }

  claim if succeeds {
    result.doubts == review.find_doubts(result.text, prose_in(result.text))
  }

  // This holds because `read_back` checks it.
  claim if succeeds { is_all_tagged(prose_in(result.text)) }

  output = splice.insert_all(source, new_tags(source, model, named))
  text = output.into_text() else panic("a tag goes between two characters")
  doubts = review.find_doubts(text, read_back(text))
  Marked { text, doubts }
}

// A second run changes nothing, and lists the same doubts, whatever its samples and headwords.
pub proof fn second_run_adds_nothing(
  source: Str,
  model: Model,
  named: [Headword],
  other_model: Model,
  other_named: [Headword],
) {
  claim if mark(source, model, named) returns once
      and mark(once.text, other_model, other_named) returns twice {
    twice == once
  }
}

fn prose_in(source: Str) -> Prose { prose.split(source, markup.read(source)) }

spec fn is_all_tagged(article: Prose) -> Bool {
  every word in article.words { word.scope != :untagged }
}

// Reads the output as a second run would, and stops the program if that run would have work to do.
fn read_back(output: Str) -> Prose {
  article = prose_in(output) catch _ { panic("new tags nest with the old ones") }
  if article.words.any(word => word.scope == :untagged) { panic("every word has been tagged") }
  article
}

fn new_tags(source: Str, model: Model, named: [Headword]) -> List<Insertion> {
  // All that's added is a start tag and an end tag at the edges of each chosen span.
  claim if succeeds {
    document = markup.read(source)
    article = prose.split(source, document)
    tags.wraps(
      result,
      choose_spans(article, label(source, document, article, model, named)),
      article.fragments,
      document,
    )
  }

  // No tag lands in a tag, a comment or a script, or in text that already has a language.
  claim if succeeds {
    every insertion in result { is_in_untagged_text(insertion.at, markup.read(source)) }
  }

  document = markup.read(source)
  article = prose.split(source, document)
  verdicts = label(source, document, article, model, named)
  tags.around(choose_spans(article, verdicts), article.fragments, document)
}

// Returns a verdict for each word.
fn label(
  source: Str,
  document: Document,
  article: Prose,
  model: Model,
  named: [Headword],
) -> List<Verdict> {
  // A headword that's set off is sure Māori, and it sways no other word.
  claim result.size == article.words.size
  claim every at, verdict in result {
    if headwords.is_set_off(at, named, source, document, article) {
      verdict.language == :maori and not verdict.is_doubtful
    } else {
      verdict == context.label(article, model)[at]
    }
  }

  claim if named.is_empty() { result == context.label(article, model) }

  headwords.overrule(
    context.label(article, model),
    headwords.find(named, source, document, article),
  )
}

spec fn is_in_untagged_text(at: Int, document: Document) -> Bool {
  any piece in document.pieces {
    piece is :text(stretch) and stretch.scope == :untagged and stretch.start <= at <= stretch.end
  }
}

// `verdicts` has one for each word.
fn choose_spans(article: Prose, verdicts: [Verdict]) -> List<Span> {
  claim spans.are_in_order(result)
  claim every span in result { fits(span, article, verdicts) }
  claim every at, fragment in article.fragments {
    if is_untagged(fragment, article) { spans.is_covered(at, result) }
  }

  spans.plan(article.fragments, verdicts_to_tag(article, verdicts))
}

spec fn is_untagged(fragment: Fragment, article: Prose) -> Bool {
  article.words.get(fragment.word)?.scope == :untagged
}

// The span opens and closes directly inside one element, and holds no fence. Each word in it had no
// language, and has the span's verdict.
spec fn fits(span: Span, article: Prose, verdicts: [Verdict]) -> Bool {
  fragments = article.fragments
  span.first <= span.last < fragments.size
    and fragments[span.first].parent == fragments[span.last].parent
    and every at in span.first..span.last + 1 {
      is_untagged(fragments[at], article)
        and verdicts.get(fragments[at].word) == span.verdict
        and fragments[at].zone == fragments[span.first].zone
    }
}

// Returns the verdict for each fragment that has no language yet.
fn verdicts_to_tag(article: Prose, verdicts: [Verdict]) -> List<Verdict?> {
  claim result.size == article.fragments.size
  claim every at, fragment in article.fragments {
    (result[at] is none)
      == (article.words.get(fragment.word)?.scope is some(:tagged(_) | :doubtful(_)))
  }

  claim every at, fragment in article.fragments {
    if result[at] is some(verdict) {
      is_untagged(fragment, article) and verdicts.get(fragment.word) == verdict
    }
  }

  article.fragments.map(fragment => {
    if article.words[fragment.word].scope == :untagged {
      some(verdicts[fragment.word])
    } else {
      none
    }
  })
}
