// Writes the tags of the new spans.
import ./context { Verdict }
import ./language { Language }
import ./markup { Document }
import ./prose { Fragment }
import ./spans { Span }
import ./splice { Insertion }

// The insertions are a start tag at the front of each span, an end tag at its back, and no more.
pub spec fn wraps(
  insertions: [Insertion],
  chosen: [Span],
  fragments: [Fragment],
  document: Document,
) -> Bool {
  insertions.size == 2 * chosen.size and every at, span in chosen {
    insertions[2 * at].at == fragments.get(span.first)?.start
      and is_start_tag(insertions[2 * at].tag, span.verdict, document)
      and insertions[2 * at + 1].at == fragments.get(span.last)?.end
      and insertions[2 * at + 1].tag == "</span>".bytes
  }
}

// The tag gives the verdict's language, by its plain code or the page's, and says if it's a guess.
spec fn is_start_tag(tag: [u8], verdict: Verdict, document: Document) -> Bool {
  plain_code: Str = if verdict.language == :maori { "mi" } else { "en" }
  tag == start_tag_with(plain_code, verdict.is_doubtful, document.is_xhtml)
    or (document.page_tag is some(code)
      and is_code_of(code, verdict.language)
      and tag == start_tag_with(code, verdict.is_doubtful, document.is_xhtml))
}

spec fn start_tag_with(code: [u8], is_guess: Bool, is_xhtml: Bool) -> [u8] {
  lang = `<span lang="`.bytes + code + `"`.bytes
  both = if is_xhtml { lang + ` xml:lang="`.bytes + code + `"`.bytes } else { lang }
  if is_guess { both + ` data-review="">`.bytes } else { both + ">".bytes }
}

// The page's code is the only part of a tag that comes from outside. It can't end the attribute or
// the tag.
spec fn is_code_of(code: Str, language: Language) -> Bool {
  Language.of_tag(code) == language
    and every byte in code.bytes { byte is not '"' | '<' | '>' | '&' }
}

pub fn around(chosen: [Span], fragments: [Fragment], document: Document) -> List<Insertion> {
  claim wraps(result, chosen, fragments, document)
  claim every insertion in result { not insertion.tag.has('\n') }

  var insertions = List<Insertion>()
  for span in chosen {
    tag = start_tag(document, span.verdict).into_bytes()
    insertions.push(Insertion { at: fragments[span.first].start, tag })
    insertions.push(Insertion { at: fragments[span.last].end, tag: "</span>".bytes })
  }

  insertions
}

pub fn start_tag(document: Document, verdict: Verdict) -> Text {
  claim is_start_tag(result.bytes, verdict, document)
  claim not result.bytes.has('\n')

  code = code_for(document, verdict.language)
  var tag = "<span lang=\"{code}\""
  if document.is_xhtml { tag.add(" xml:lang=\"{code}\"") }
  if verdict.is_doubtful { tag.add(" {markup.review_attribute}=\"\"") }
  tag + ">"
}

const code_characters = ascii_set_where(c => c is 'a'..='z' | 'A'..='Z' | '0'..='9' | '-')

// A plain "en" on a page in "en-NZ" would change the accent that it's read in.
fn code_for(document: Document, language: Language) -> Text {
  if document.page_tag is some(tag)
      and Language.of_tag(tag) == language
      and tag.bytes.all(byte => code_characters.has(byte)) {
    return tag
  }

  language.code
}
