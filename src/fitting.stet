// Finds the doubt that each answer was given for, or says why it can't be used.
import ./answers { Entry }
import ./language { Language }
import ./markup { Document }
import ./prose { Prose, WordRange }
import ./review { Doubt, Run }

// An answer that can be used. It has one language, or one for each of the run's words.
pub data Decision { number: Int, run: Run, languages: List<Language> }

pub data Unused { number: Int, reason: Reason }

pub type Reason =
  | no_doubt
  | counts_differ(lines: Int, doubts: Int)
  | wrong_count(languages: Int, words: Int)
  | editors_markup
  | unstable

pub fn Reason.message(self) -> Text {
  match self {
    :no_doubt => "it fits no doubt"
    :counts_differ(lines, doubts) => "it fits no doubt, since its line number and excerpt belong "
      + "to {lines.with_noun("line", "lines")} but {doubts.with_noun("doubt", "doubts")}"
    :wrong_count(languages, words) =>
      "it has {languages} languages for {words.with_noun("word", "words")}"
    :editors_markup => "its run is doubtful through an editor's own markup"
    :unstable =>
      "these answers would join words, so that a second run would change the article again"
  }
}

// Both lists are in the order of the answers.
pub data Fit { decisions: List<Decision> = [], unused: List<Unused> = [] }

spec fn was_given(decision: Decision, entries: [Entry], doubts: [Doubt], article: Prose) -> Bool {
  any entry in entries {
    entry.number == decision.number
      and entry.languages == decision.languages
      and any at, doubt in doubts {
        is_alike(entry, doubt) and review.doubtful_runs(article.words).get(at) == decision.run
      }
  }
}

// `doubts` are all of the article's.
pub fn fit(entries: [Entry], doubts: [Doubt], document: Document, article: Prose) -> Fit {
  // An answer is only used on the run of a doubt that has its line number and its excerpt.
  claim every decision in result.decisions { was_given(decision, entries, doubts, article) }

  runs = review.doubtful_runs(article.words)
  pairings = pair_up(entries, doubts)
  var found = Fit {}
  for at, entry in entries {
    Entry { number, languages, .. } = entry
    if languages.is_empty() { continue }

    match pairings[at] {
      :unpaired(reason) => found.unused.push(Unused { number, reason })
      :doubt(doubt) => match obstacle(runs[doubt].words, languages, document, article) {
        some(reason) => found.unused.push(Unused { number, reason })
        none => found.decisions.push(Decision { number, run: runs[doubt], languages })
      }
    }
  }

  found
}

type Pairing = doubt(Size) | unpaired(Reason)

// The entries and the doubts that share a line number and an excerpt, by their positions.
type Lookalikes { entries: List<Size> = [], doubts: List<Size> = [] }

spec fn is_alike(entry: Entry, doubt: Doubt) -> Bool {
  entry.line == doubt.line and entry.excerpt == doubt.excerpt
}

spec fn all_have(key: (Int, Text), group: Lookalikes, entries: [Entry], doubts: [Doubt]) -> Bool {
  (every at in group.entries {
    at < entries.size and entries[at].line == key.0 and entries[at].excerpt == key.1
  })
    and every at in group.doubts {
      at < doubts.size and doubts[at].line == key.0 and doubts[at].excerpt == key.1
    }
}

// Returns a pairing for each entry.
fn pair_up(entries: [Entry], doubts: [Doubt]) -> List<Pairing> {
  claim result.size == entries.size
  claim every at, pairing in result {
    if pairing is :doubt(doubt) { doubt < doubts.size and is_alike(entries[at], doubts[doubt]) }
  }

  var groups = Map<(Int, Text), Lookalikes>()
  for at, entry in entries {
    invariant every key, group in groups { all_have(key, group, entries, doubts) }

    groups.get_or_insert((entry.line, entry.excerpt), Lookalikes {}).entries.push(at)
  }

  for at, doubt in doubts {
    invariant every key, group in groups { all_have(key, group, entries, doubts) }

    if edit groups.get((doubt.line, doubt.excerpt)) is some(group) { group.doubts.push(at) }
  }

  var pairings = List.filled(entries.size, Pairing.unpaired(:no_doubt))
  for _, group in groups {
    for turn, entry in group.entries {
      if group.doubts.size == group.entries.size {
        pairings[entry] = :doubt(group.doubts[turn])
      } else if not group.doubts.is_empty() {
        pairings[entry] = :unpaired(:counts_differ(group.entries.size, group.doubts.size))
      }
    }
  }

  pairings
}

fn obstacle(run: WordRange, languages: [Language], document: Document, article: Prose) -> Reason? {
  words = run.size()
  if languages.size > 1 and languages.size != words { return :wrong_count(languages.size, words) }
  if not has_own_spans(run, document, article) { return :editors_markup }
  none
}

// Whether every part of the run is doubtful through a guess span that holds no other word.
fn has_own_spans(run: WordRange, document: Document, article: Prose) -> Bool {
  from = article.fragments.partition_point(fragment => fragment.word < run.first)
  to = article.fragments.partition_point(fragment => fragment.word <= run.last)
  article.fragments[from..to].all(fragment => {
    at = document.guessed_by.get(fragment.parent) else return false
    span = document.guess_spans[at]
    words = article.words_between(span.start_tag.end, span.end_tag.start)
      else panic("the span holds this fragment")
    run.holds(words)
  })
}
