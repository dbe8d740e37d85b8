// Finds where an article sets off the headwords that its editor has named.
import ./context { Verdict }
import ./markup { Document, Extent }
import ./prose { Fragment, Prose, WordRange }

pub type Headword { spellings: List<Text> }

// It's none if the plain text has no word.
pub fn Headword.of(text: Str) -> Headword? {
  plain = prose.split_plain(text)
  if plain.words.is_empty() { return none }
  Headword { spellings: spellings_at(WordRange { first: 0, last: plain.words.size - 1 }, plain) }
}

// An apostrophe is only left at a spelling's edge by a number, as in "‘hope’2".
fn spellings_at(place: WordRange, article: Prose) -> List<Text> {
  article.words[place.first..place.last + 1].map(
    word => prose.spelling(article.written(word)).trim_chars("'")
  )
}

spec fn is_spelled(headwords: [Headword], place: WordRange, article: Prose) -> Bool {
  place.first <= place.last + 1 <= article.words.size and any headword in headwords {
    headword.spellings.size == place.last - place.first + 1
      and headword.spellings == spellings_at(place, article)
  }
}

// Some element holds the word at `at`, and all that it holds spells one of the headwords.
pub spec fn is_set_off(
  at: Int,
  headwords: [Headword],
  source: Str,
  document: Document,
  article: Prose,
) -> Bool {
  any element in document.set_off {
    words_in(element, lettered_fragments(source, article)) is some(place)
      and place.first <= at <= place.last
      and is_spelled(headwords, place, article)
  }
}

pub spec fn is_in(at: Int, places: [WordRange]) -> Bool {
  any place in places { place.first <= at <= place.last }
}

// Returns each place where one of the headwords is set off.
pub fn find(
  headwords: [Headword],
  source: Str,
  document: Document,
  article: Prose,
) -> List<WordRange> {
  claim every at in 0..article.words.size {
    is_in(at, result) == is_set_off(at, headwords, source, document, article)
  }

  if headwords.is_empty() { return [] }

  lettered = lettered_fragments(source, article)
  var places = document.set_off.filter_map(element => words_in(element, lettered))

  // Elements can nest deeply, so the same words aren't spelled out for each of them.
  places.dedup()
  prove every place in places {
    any element in document.set_off { words_in(element, lettered) == place }
  }

  prove every element in document.set_off {
    if words_in(element, lettered) is some(place) { places.has(place) }
  }

  sizes = Set.of(headwords.map(headword => headword.spellings.size))
  wanted = Set.of(headwords.map(headword => headword.spellings))
  found =
    places.filter(place => sizes.has(place.size()) and wanted.has(spellings_at(place, article)))
  prove every place in found { places.has(place) and is_spelled(headwords, place, article) }
  prove every place in places {
    if is_spelled(headwords, place, article) { found.has(place) }
  }

  prove every element in document.set_off {
    if words_in(element, lettered) is some(place) and is_spelled(headwords, place, article) {
      found.has(place)
    }
  }

  found
}

// Makes the words at `places` sure Māori. This comes after every word has been labeled, so that a
// headword sways no other.
pub fn overrule(take verdicts: List<Verdict>, places: [WordRange]) -> List<Verdict> {
  claim result.size == (old verdicts).size
  claim every at, verdict in result {
    if is_in(at, places) {
      verdict.language == :maori and not verdict.is_doubtful
    } else {
      verdict == (old verdicts)[at]
    }
  }

  for place in places {
    for at in place.first..=place.last {
      verdicts[at] = Verdict { language: :maori, is_doubtful: false }
    }
  }

  verdicts
}

// Leaves out those that are only a number, as in `<b>hope</b>2`.
fn lettered_fragments(source: Str, article: Prose) -> List<Fragment> {
  article.fragments.filter(fragment => prose.has_letter(source, fragment))
}

// Returns the words that an element holds. It's none if it holds no word, or if one of them has a
// letter outside it.
fn words_in(element: Extent, lettered: [Fragment]) -> WordRange? {
  held = try prose.held_between(lettered, element.start, element.end)
  if held.is_whole { held.words } else { none }
}
