import unicode
import ./helpers { demo_model, prose_of }

// Shows Māori words in capitals, and a question mark after each doubtful word.
fn labeled(source: Str) -> Text {
  article = prose_of(source)
  var shown = List<Text>()
  for at, verdict in label(article, demo_model()) {
    word = article.written(article.words[at])
    cased = if verdict.language == :maori { unicode.upper(word) } else { unicode.lower(word) }
    shown.push(if verdict.is_doubtful { cased + "?" } else { cased })
  }

  shown.join(" ")
}

test "a shared spelling follows its neighbors" {
  expect labeled("They will take the boat.") == "they will take the boat"
  expect labeled("Koia te take i riri ai ia.") == "KOIA TE TAKE I RIRI AI IA"
  expect labeled("She told me his mate was late.") == "she told me his mate was late"
  expect labeled("He mate tō te ngeru.") == "HE MATE TŌ TE NGERU"
}

// A first word has one neighbor, which may be a borrowed word, as in "A marae is…".
test "a shared spelling that opens a passage against its lean is sure only in a known pair" {
  expect labeled("He told me his mate was late.") == "he? told me his mate was late"
  expect labeled("He was late.") == "he was late"
}

test "one plainly Māori word stands out in English, and the other way round" {
  expect labeled("The whole whānau came.") == "the whole WHĀNAU came"
  expect labeled("Kei Wellington tōku whare.") == "KEI wellington TŌKU WHARE"
}

test "an existing tag sways its neighbors, whatever its words look like" {
  expect labeled(`<span lang="mi">the</span> take <span lang="mi">of</span>`) == "THE TAKE OF"
  expect labeled(`<span lang="en">te</span> take <span lang="en">o</span>`) == "te take o"
}

test "a guess or a third language doesn't sway its neighbors as a tag does" {
  expect labeled(`<span lang="mi" data-review>the</span> take`).ends_with(" take")
  expect labeled(`<span lang="fr">le</span> take`).ends_with(labeled("take"))
}

test "an exact tie is guessed to be English" {
  expect judge(Evidence { lean: 300, familiarity: :ordinary }, pull: -300)
    == Verdict { language: :english, is_doubtful: true }
}

test "a shared spelling is sure only if its neighbors support its label" {
  evidence = Evidence { lean: 500, familiarity: :shared }
  expect [-80, 0, 80].map(pull => judge(evidence, pull).is_doubtful) == [true, true, false]
}

test "a space ties words more closely than a comma, even if they're a known pair" {
  model = helpers.model_of("te take", "the take")
  expect not label(prose_of("<span lang=mi>te</span> take"), model)[1].is_doubtful
  expect label(prose_of("<span lang=mi>te</span>, take"), model)[1].is_doubtful
}

test "a shared spelling is doubtful by itself, or between the languages" {
  expect labeled("<p>Kia ora<h1>take</h1>Kia ora").contains("? KIA")
  expect labeled("whānau take photographs").lower_ascii().contains("take?")
  expect labeled("The noun <i>take</i> means reason").lower_ascii().contains("take?")
}

test "a letter that no sample has is doubtful" {
  expect labeled("the façade of") == "the façade? of"
}

// The cost of a labeling, whose bits say which words are Māori.
fn cost_of(clues: [Clue], labeling: Int) -> Int {
  var total = 0
  for at, clue in clues {
    is_maori = ((labeling >> at) & 1) == 1
    if is_maori != (clue.evidence.lean > 0) { total += clue.evidence.lean.abs() }
    if at > 0 and is_maori != (((labeling >> (at - 1)) & 1) == 1) { total += clue.tie }
  }

  total
}

type Small = Int where -8 <= it <= 8
type FewWords = List<(Small, Gap)> where it.size <= 7

test "the labels and doubts match a search of every labeling" (words: FewWords) {
  clues = words.map(((lean, gap)) => Clue {
    evidence: Evidence { lean: lean * 100, familiarity: :ordinary },
    tie: tie_across(gap),
  })

  costs = List.filled_by(1 << clues.size, labeling => cost_of(clues, labeling))
  verdicts = judge_all(clues)
  var chosen = 0
  for at, verdict in verdicts {
    if verdict.language == :maori { chosen += 1 << at }
  }

  expect costs[chosen] == costs.min()

  for at, verdict in verdicts {
    var has_rival = false
    for labeling, cost in costs {
      if (((labeling ^ chosen) >> at) & 1) == 1 and cost - costs[chosen] < 250 { has_rival = true }
    }

    expect verdict.is_doubtful == has_rival
  }
}

// None of these sentences is in the samples. A star marks each Māori word.
const unseen_prose = """
  A *marae is the courtyard in front of the *wharenui, where the *tangata *whenua greet their guests.
  The *kaumātua said, “*Me *hoki *koe *ki *tō *kāinga,” and the boy had to take the long road home.
  *Ko *te *take *tuatahi, *ko *te *utu *o *ngā *kai. The first issue is the price of food.
  Weavers cut *harakeke from the outside of the plant, and never take the central shoot.
  *I *mate *te *rākau *i *te *makariri. The tree died of cold.
  Her mate works at a *kōhanga *reo near *Whangārei, but he grew up in London.
  The *kererū feeds on the berries of *miro and *pūriri, and is protected by law.
  *He *tino *reka *ngā *āporo *nei. These apples are very sweet.
  We use *mātou when the listener is left out, and *tātou when the listener is included.
  *Kāore *anō *te *pahi *kia *tae *mai. I have more time than you, so let me make the tea.
  Many *iwi mark the rising of *Matariki with *karakia and a shared *hākari.
  *Nō *te *tau 1975 *i *whakatūria *ai *te *Rōpū *Whakamana *i *te *Tiriti. It hears claims to this day.
  """

test "prose that the samples don't have is mostly right, and its mistakes are doubtful" {
  truth = unseen_prose.words().list().filter(word => word != "1975").map(word => word.contains("*"))
  article = prose_of(unseen_prose.replace("*", ""))
  verdicts = label(article, demo_model())
  expect verdicts.size == truth.size

  var wrong = List<Text>(), unlisted = List<Text>()
  for at, verdict in verdicts {
    if (verdict.language == :maori) == truth[at] { continue }
    wrong.push(article.written(article.words[at]))
    if not verdict.is_doubtful { unlisted.push(article.written(article.words[at])) }
  }

  expect unlisted == []
  expect wrong.size * 100 <= verdicts.size * 3
  expect verdicts.count(verdict => verdict.is_doubtful) * 100 <= verdicts.size * 10
}
