// Learns how one language spells its words: how likely each letter is after the two before it.

// Stands before a word's first letter and after its last.
const edge: Char = ' '

// Stands for a letter that a shorter context doesn't look at.
const ignored: Char = '*'

// The chance of a letter that nothing is known about, as if from an alphabet of 30.
const blind_chance = 1.0 / 30.0

type Context = (Char, Char)
type Followers { total: Int = 0, counts: Map<Char, Int> = Map() }

pub type Patterns { followers: Map<Context, Followers> }

pub fn Patterns.new() -> Patterns { Patterns { followers: Map() } }

// Calls `visit` with each letter and then the word's end, and their contexts from short to long.
fn for_each_letter(spelling: Str, visit: fn([Context], Char)) {
  var second_last = edge, last = edge
  for letter in spelling.char_list() + [edge] {
    visit([(ignored, ignored), (ignored, last), (second_last, last)], letter)
    second_last = last
    last = letter
  }
}

pub fn Patterns.learn(edit self, spelling: Str) {
  for_each_letter(spelling, (contexts, letter) => {
    for context in contexts {
      edit followers = @followers.get_or_insert(context, Followers {})
      followers.total += 1
      followers.counts.increment(letter)
    }
  })
}

pub fn Patterns.has_seen(self, letter: Char) -> Bool {
  @followers.get((ignored, ignored)) is some(followers) and followers.counts.has(letter)
}

// Returns the natural logarithm of the chance that a new word is spelled this way.
pub fn Patterns.log_chance(self, spelling: Str) -> F64 {
  var total = 0.0
  for_each_letter(spelling, (contexts, letter) => { total += @chance(contexts, letter).ln() })
  total
}

// This is Witten-Bell smoothing: the more kinds of letter have followed a context, the more weight
// is left to the shorter one.
fn Patterns.chance(self, contexts: [Context], letter: Char) -> F64 {
  var chance = blind_chance
  for context in contexts {
    followers = @followers.get(context) else break
    kinds = F64(followers.counts.size)
    chance =
      (F64(followers.counts.get(letter) else 0) + kinds * chance) / (F64(followers.total) + kinds)
  }

  chance
}

test "a spelling that's like the learned ones is likelier" {
  var patterns = Patterns()
  for word in ["whare", "whenua", "tangata", "mana"] { patterns.learn(word) }
  expect patterns.log_chance("whanga") > patterns.log_chance("hwagna")
  expect patterns.log_chance("tana") > patterns.log_chance("tan")
  expect patterns.has_seen('w') and not patterns.has_seen('s')
}
