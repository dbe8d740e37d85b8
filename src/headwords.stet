// Finds where an article sets off the headwords that its editor has named.
import ./context { Verdict }
import ./markup { Document, Extent }
import ./prose { Fragment, Prose }

pub type Headword { spellings: List<Text> }

// It's none if the plain text has no word.
pub fn Headword.of(text: Str) -> Headword? {
  plain = prose.split_plain(text)
  if plain.words.is_empty() { return none }
  Headword { spellings: spellings_at(Place { first: 0, end: plain.words.size }, plain) }
}

// The words in `first..end`.
pub data Place { first: Size, end: Size }

// An apostrophe is only left at a spelling's edge by a number, as in "‘hope’2".
fn spellings_at(place: Place, article: Prose) -> List<Text> {
  article.words[place.first..place.end].map(
    word => prose.spelling(article.written(word)).trim_chars("'")
  )
}

// Returns each place where one of the headwords is set off.
pub fn find(headwords: [Headword], source: Str, document: Document, article: Prose) -> List<Place> {
  if headwords.is_empty() { return [] }

  lettered = article.fragments.filter(fragment => prose.has_letter(source, fragment))
  var places = document.set_off.filter_map(element => words_in(element, lettered))

  // Elements can nest deeply, so the same words aren't spelled out for each of them.
  places.dedup()
  sizes = Set.of(headwords.map(headword => headword.spellings.size))
  wanted = Set.of(headwords.map(headword => headword.spellings))
  places.filter(
    place => sizes.has(place.end - place.first) and wanted.has(spellings_at(place, article))
  )
}

// Makes the words at `places` sure Māori. This comes after every word has been labeled, so that a
// headword sways no other.
pub fn overrule(take verdicts: List<Verdict>, places: [Place]) -> List<Verdict> {
  for place in places {
    for at in place.first..place.end {
      verdicts[at] = Verdict { language: :maori, is_doubtful: false }
    }
  }

  verdicts
}

// Returns the words that an element holds. It's none if there's none, or if one has a letter
// outside. `lettered` are the article's fragments, but for those that are just digits.
fn words_in(element: Extent, lettered: [Fragment]) -> Place? {
  from = lettered.partition_point(fragment => fragment.start < element.start)
  to = lettered.partition_point(fragment => fragment.start < element.end)
  if from >= to { return none }

  first = lettered[from].word
  last = lettered[to - 1].word
  if lettered.get(from - 1)?.word == first or lettered.get(to)?.word == last { return none }
  Place { first, end: last + 1 }
}
