// Learns from the editors' samples, and weighs which language a spelling belongs to.
import ./language { Language }
import ./letters { Patterns }
import ./prose { Prose, Word }

// How far something favors Māori, or English if it's negative: 100 times the natural logarithm of
// the odds. So 230 is ten to one, and separate pieces of evidence add up.
pub const certain = 2000
pub type Lean = Int where -certain <= it <= certain

// The most that a spelling found in both languages' samples can lean either way.
pub const max_shared_lean = 500

pub type Familiarity =
  | shared  // both languages have this word
  | ordinary
  | strange  // it has a letter that no sample has

pub data Evidence { lean: Lean, familiarity: Familiarity }
  where familiarity != :shared or lean.abs() <= max_shared_lean

// An existing tag outweighs any neighbors. A third language favors neither of ours.
pub fn Evidence.of_tag(language: Language?) -> Evidence {
  lean = match language {
    some(:maori) => certain
    some(:english) => -certain
    none => 0
  }

  Evidence { lean, familiarity: :ordinary }
}

type Vocabulary { total: Int = 0, counts: Map<Text, Int> = Map(), patterns: Patterns = Patterns() }

fn Vocabulary.learn(edit self, spelling: Str) {
  // Each word teaches its letters once, since new words look like rare ones and not like "the".
  if not @counts.has(spelling) { @patterns.learn(spelling) }
  @counts.increment(spelling)
  @total += 1
}

// Returns the natural logarithm of the chance that the next word is this one. The more different
// words the samples had for their size, the likelier it is to be a new one.
fn Vocabulary.log_chance(self, spelling: Str) -> F64 {
  as_new = F64(@counts.size).ln() + @patterns.log_chance(spelling)
  weight = if @counts.get(spelling) is some(count) {
    (F64(count) + as_new.exp()).ln()
  } else {
    as_new
  }

  weight - F64(@total + @counts.size).ln()
}

// What's been learned so far.
pub type Lessons {
  maori: Vocabulary,
  english: Vocabulary,
  pairs: Set<(Text, Text)>,  // words that were seen side by side in one language
}

pub fn Lessons.new() -> Lessons {
  Lessons { maori: Vocabulary {}, english: Vocabulary {}, pairs: Set() }
}

pub fn Lessons.learn(edit self, sample: Prose, sample_language: Language) {
  var previous: (Language, Text)? = none
  for word in sample.words {
    spelling = prose.spelling(sample.written(word))
    language = language_in_sample(word, spelling, sample_language) else {
      previous = none
      continue
    }

    edit vocabulary = if language == :maori { @maori } else { @english }
    vocabulary.learn(spelling)
    if word.gap == :space
        and previous is some((its_language, before))
        and its_language == language {
      @pairs.add((before, spelling))
    }

    previous = (language, spelling)
  }
}

// Returns the language that a sample's word is an example of, if any.
fn language_in_sample(word: Word, spelling: Str, sample_language: Language) -> Language? {
  match word.scope {
    :tagged(language) => language
    :doubtful(_) => none
    // English writers borrow words such as "Māori" and "hapū", which mustn't pass for English.
    :untagged if sample_language == :english and spelling.contains("\u{304}") => none
    :untagged => sample_language
  }
}

// Lessons that have at least one word of each language.
pub type Model { lessons: Lessons }

pub data NoWords { language: Language }

pub fn Model.new(take lessons: Lessons) -> Model {
  if lessons.maori.total == 0 { fail NoWords { language: :maori } }
  if lessons.english.total == 0 { fail NoWords { language: :english } }
  Model { lessons }
}

pub fn Model.knows_pair(self, first: Str, second: Str) -> Bool {
  @lessons.pairs.has((first, second))
}

pub spec fn Model.is_in_both(self, spelling: Str) -> Bool {
  @lessons.maori.counts.has(spelling) and @lessons.english.counts.has(spelling)
}

pub fn Model.weigh(self, spelling: Str) -> Evidence {
  claim if @is_in_both(spelling) { result.familiarity == :shared }

  maori = @lessons.maori
  english = @lessons.english

  // A possessive such as "iwi's" goes by its stem, unless it's a known word such as "he's".
  word = if english.counts.has(spelling) { spelling } else { spelling.trim_suffix("'s") }
  log_odds = (maori.log_chance(word) - english.log_chance(word)) * 100.0
  if maori.counts.has(word) and english.counts.has(word) {
    lean = log_odds.to_int_clamped(-max_shared_lean, max_shared_lean)
    return Evidence { lean, familiarity: :shared }
  }

  is_strange = word.chars.any(
    char => not maori.patterns.has_seen(char) and not english.patterns.has_seen(char)
  )
  Evidence {
    lean: log_odds.to_int_clamped(-certain, certain),
    familiarity: if is_strange { :strange } else { :ordinary },
  }
}
