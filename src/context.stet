// Decides each word's language from its own evidence and its neighbors'.
//
// A labeling costs the lean of each word that it overrules, plus the tie between any two neighbors
// that it gives different languages. We choose the cheapest. A word's margin is how much more the
// best labeling would cost with that word's language changed, and a small margin is a doubt.
import ./elements { Gap }
import ./language { Language }
import ./model { Evidence, Model, certain }
import ./prose { Prose, Word }

// The cost of changing language between two words, in the units of a lean.
type Tie = Int where 0 <= it <= known_pair_tie

const known_pair_tie = 550

// Two spaces outweigh `model.max_shared_lean`, so a shared spelling never stands alone in a phrase.
table tie_across(gap: Gap) -> Tie {
  :space   => 300
  :pause   => 200
  :shift   => 80
  :passage => 0
}

// A smaller margin than this, which is odds of about twelve to one, is a doubt.
const sure_margin = 250

// What's known of a word before its neighbors are heard. `tie` joins it to the word before.
type Clue { evidence: Evidence, tie: Tie }

pub data Verdict { language: Language, is_doubtful: Bool }

// Returns a verdict for each word. A word that already has a tag is there to sway its neighbors.
pub fn label(article: Prose, model: Model) -> List<Verdict> {
  claim result.size == article.words.size

  // A word that both languages' samples have, with only spaces between it and two words of one
  // language, gets that language.
  claim every at in 1..article.words.size - 1 {
    if is_shared(article.words[at], article, model)
        and article.words[at].gap == :space
        and article.words[at + 1].gap == :space
        and result[at - 1].language == result[at + 1].language {
      result[at].language == result[at - 1].language
    }
  }

  // If it's alone in its passage, it's doubtful.
  claim every at, word in article.words {
    if is_shared(word, article, model)
        and word.gap == :passage
        and (article.words.get(at + 1)?.gap else :passage) == :passage {
      result[at].is_doubtful
    }
  }

  // A word that has a tag sways its neighbors toward that language, and never away from it.
  claim every at, word in article.words {
    if word.scope is :tagged(some(language)) { result[at].language == language }
  }

  var clues = List<Clue>(), weighed = Map<Text, Evidence>(), previous = ""
  for done, word in article.words {
    invariant clues.size == done
    invariant every at in 0..done { describes(clues[at], article.words[at], article, model) }
    invariant every known, evidence in weighed {
      if model.is_in_both(known) { evidence.familiarity == :shared }
    }

    spelling = prose.spelling(article.written(word))
    evidence = match word.scope {
      :untagged | :doubtful(_) => weighed.get_or_insert_by(spelling, () => model.weigh(spelling))
      :tagged(language) => Evidence.of_tag(language)
    }

    is_known_pair = word.gap == :space and model.knows_pair(previous, spelling)
    clues.push(Clue {
      evidence,
      tie: if is_known_pair { known_pair_tie } else { tie_across(word.gap) },
    })

    previous = spelling
  }

  judge_all(clues)
}

spec fn is_shared(word: Word, article: Prose, model: Model) -> Bool {
  word.scope == :untagged
    and word.start <= word.end <= article.text.size
    and model.is_in_both(prose.spelling(article.written(word)))
}

spec fn describes(clue: Clue, word: Word, article: Prose, model: Model) -> Bool {
  (not is_shared(word, article, model) or clue.evidence.familiarity == :shared)
    and (word.scope != :tagged(:maori) or clue.evidence.lean == certain)
    and (word.scope != :tagged(:english) or clue.evidence.lean == -certain)
    and (word.gap != :space or clue.tie >= tie_across(:space))
    and (word.gap != :passage or clue.tie == 0)
}

spec fn ties_around(clues: [Clue], at: Int) -> Int {
  (clues.get(at)?.tie else 0) + (clues.get(at + 1)?.tie else 0)
}

fn judge_all(clues: [Clue]) -> List<Verdict> {
  claim result.size == clues.size

  // A shared spelling, with only spaces between it and two words of one language, gets that
  // language.
  claim every at in 1..clues.size - 1 {
    if clues[at].evidence.familiarity == :shared
        and clues[at].tie >= tie_across(:space)
        and clues[at + 1].tie >= tie_across(:space)
        and result[at - 1].language == result[at + 1].language {
      result[at].language == result[at - 1].language
    }
  }

  // A shared spelling with no neighbors is never passed as sure.
  claim every at in 0..clues.size {
    if clues[at].evidence.familiarity == :shared and ties_around(clues, at) == 0 {
      result[at].is_doubtful
    }
  }

  // A word whose own evidence outweighs its ties is never overruled.
  claim every at in 0..clues.size {
    if clues[at].evidence.lean.abs() > ties_around(clues, at) {
      (result[at].language == :maori) == (clues[at].evidence.lean > 0)
    }
  }

  before = pulls_from_before(clues)
  after = pulls_from_after(clues)
  List.filled_by(clues.size, at => judge(clues[at].evidence, before[at] + after[at]))
}

// `pull` is how far the word's neighbors lean toward Māori.
fn judge(evidence: Evidence, pull: Int) -> Verdict {
  margin = evidence.lean + pull
  language: Language = if margin > 0 { :maori } else { :english }
  has_support = if language == :maori { pull > 0 } else { pull < 0 }
  is_doubtful = margin.abs() < sure_margin or match evidence.familiarity {
    :ordinary => false
    :shared => not has_support
    :strange => true
  }

  Verdict { language, is_doubtful }
}

// A word passes its lean on to its neighbor, but no more than it costs to change language there.
fn pass_on(lean: Int, tie: Tie) -> Int { lean.clamp(-tie, tie) }

// Returns how far all the words before each one pull it toward Māori.
fn pulls_from_before(clues: [Clue]) -> List<Int> {
  claim result.size == clues.size and (clues.is_empty() or result[0] == 0)
  claim every at in 1..clues.size {
    result[at] == pass_on(result[at - 1] + clues[at - 1].evidence.lean, clues[at].tie)
  }

  var pulls = List.filled(clues.size, 0)
  for at in 1..clues.size {
    pulls[at] = pass_on(pulls[at - 1] + clues[at - 1].evidence.lean, clues[at].tie)
  }

  pulls
}

fn pulls_from_after(clues: [Clue]) -> List<Int> {
  claim result.size == clues.size and (clues.is_empty() or result[clues.size - 1] == 0)
  claim every at in 1..clues.size {
    result[at - 1] == pass_on(result[at] + clues[at].evidence.lean, clues[at].tie)
  }

  var pulls = List.filled(clues.size, 0)
  for at in reverse 1..clues.size {
    pulls[at - 1] = pass_on(pulls[at] + clues[at].evidence.lean, clues[at].tie)
  }

  pulls
}
