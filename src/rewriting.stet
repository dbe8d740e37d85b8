// Rewrites the spans of the runs that a speaker has answered.
import ./context { Verdict }
import ./fitting { Decision }
import ./language { Language }
import ./markup { Document, Extent, GuessSpan }
import ./prose { Prose, WordRange }
import ./spans
import ./splice { Replacement }
import ./tags

// All of an answered run, or a part of it that has one language.
pub data Phrase { words: WordRange, language: Language, run: WordRange }

// Returns the longest phrases, in the article's order.
pub fn phrases_of(decisions: [Decision]) -> List<Phrase> {
  var phrases = List<Phrase>()
  for decision in decisions {
    run = decision.run.words
    var first = run.first
    for same in decision.languages.chunks_by(language => language) {
      last = if decision.languages.size == 1 { run.last } else { first + same.size - 1 }
      phrases.push(Phrase { words: WordRange { first, last }, language: same[0], run })
      first = last + 1
    }
  }

  phrases.sort_by_int(phrase => phrase.words.first)
  phrases
}

pub fn phrase_at(phrases: [Phrase], word: Size) -> Phrase? {
  phrase = try phrases.get(phrases.partition_point(each => each.words.last < word))
  if phrase.words.first <= word <= phrase.words.last { phrase } else { none }
}

// What becomes of a guess span.
type Fate = kept | settled(Language) | split

fn fate_of(span: GuessSpan, phrases: [Phrase], article: Prose) -> Fate {
  words = article.words_between(span.start_tag.end, span.end_tag.start) else return :kept
  phrase = phrase_at(phrases, words.first) else return :kept
  if words.last > phrase.run.last { return :kept }
  if words.last > phrase.words.last { :split } else { :settled(phrase.language) }
}

pub type Style =
  | tidy      // a span that's split is taken out, unless a tag of it has a line break to keep
  | cautious  // every span that's split stays as a plain <span>

spec fn is_tag_of(span: GuessSpan, change: Replacement) -> Bool {
  (change.start == span.start_tag.start and change.end == span.start_tag.end)
    or (change.start == span.end_tag.start and change.end == span.end_tag.end)
}

spec fn is_answered(span: GuessSpan, phrases: [Phrase], article: Prose) -> Bool {
  article.words_between(span.start_tag.end, span.end_tag.start) is some(words)
    and any phrase in phrases {
      phrase.words.first <= words.first and words.last <= phrase.run.last
    }
}

spec fn line_breaks_in(text: [u8]) -> Int { text.count(byte => byte == '\n') }

spec fn keeps_lines(change: Replacement, source: [u8]) -> Bool {
  line_breaks_in(change.tag) == line_breaks_in(source.slice(change.start, change.end) else [])
}

// Returns the changes in the source's order.
pub fn changes(
  source: Str,
  document: Document,
  article: Prose,
  phrases: [Phrase],
  style: Style,
) -> List<Replacement> {
  // All that's replaced is the tags of guess spans that lie within an answered run.
  claim every change in result {
    change.start == change.end or any span in document.guess_spans {
      is_tag_of(span, change) and is_answered(span, phrases, article)
    }
  }

  // Each change has as many line breaks as it replaces, so no word moves to another line.
  claim every change in result { keeps_lines(change, source) }

  fates = document.guess_spans.map(span => fate_of(span, phrases, article))
  var found = new_spans(fates, phrases, document, article)
  for at, span in document.guess_spans {
    invariant every change in found { keeps_lines(change, source) }

    (start_tag, end_tag): (Text, Text) = match fates[at] {
      :kept => continue
      :settled(language) => (tags.start_tag(document, sure(language)), "</span>")
      :split if style == :tidy and not is_wrapped(span, source) => ("", "")
      :split => ("<span>", "</span>")
    }

    found.push(replacing(source, span.start_tag, start_tag))
    found.push(replacing(source, span.end_tag, end_tag))
  }

  // The sort is stable, so a new tag stays before an old one that begins at the same place.
  found.sort_by_int(change => change.start)
  found
}

fn sure(language: Language) -> Verdict { Verdict { language, is_doubtful: false } }

fn line_breaks_of(tag: Extent, source: [u8]) -> List<u8> {
  source[tag.start..tag.end].filter(byte => byte is '\r' | '\n')
}

fn is_wrapped(span: GuessSpan, source: [u8]) -> Bool {
  not line_breaks_of(span.start_tag, source).is_empty()
    or not line_breaks_of(span.end_tag, source).is_empty()
}

// The old tag's line breaks go inside the new one. In the text, they could part a word or make an
// empty line.
fn replacing(source: [u8], old_tag: Extent, new_tag: Str) -> Replacement {
  claim if not new_tag.bytes.has('\n') { keeps_lines(result, source) }

  Extent { start, end } = old_tag
  line_breaks = line_breaks_of(old_tag, source)
  if line_breaks.is_empty() { return Replacement { start, end, tag: new_tag.bytes } }

  Replacement { start, end, tag: concat([new_tag.trim_suffix(">"), line_breaks, ">"]) }
}

// Tags the words of the spans that are split. Each of those is a parent, so none is merged.
fn new_spans(
  fates: [Fate],
  phrases: [Phrase],
  document: Document,
  article: Prose,
) -> List<Replacement> {
  claim every change in result { change.start == change.end and not change.tag.has('\n') }

  verdicts: List<Verdict?> = article.fragments.map(fragment => {
    span = try document.guessed_by.get(fragment.parent)
    if fates[span] != :split { return none }

    phrase = phrase_at(phrases, fragment.word) else panic("all of a split span is answered")
    sure(phrase.language)
  })

  tags.around(spans.plan(article.fragments, verdicts), article.fragments, document)
    .map(insertion => Replacement { start: insertion.at, end: insertion.at, tag: insertion.tag })
}
