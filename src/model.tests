import ./helpers { demo_model, model_of }

test "words that no sample has are told by their letters" {
  model = demo_model()
  for word in ["kererū", "pōhutukawa", "rangatiratanga", "whakataukī", "tuatara", "harakeke's"] {
    expect model.weigh(prose.spelling(word)).lean > 300
  }

  for word in ["pigeon", "strength", "sovereignty", "flax", "government", "lizard's"] {
    expect model.weigh(word).lean < -300
  }
}

test "the vocabulary comes from the samples" {
  expect model_of("te mare", "the cat").weigh("mare").lean > 0
  expect model_of("te ngeru", "the mare").weigh("mare").lean < 0
}

test "shared and strange spellings are known as such" {
  model = demo_model()
  for word in ["take", "mate", "he", "me", "a", "i"] {
    expect model.weigh(word).familiarity == :shared
  }

  expect model.weigh("whenua").familiarity == :ordinary
  expect model.weigh(prose.spelling("façade")).familiarity == :strange
}

test "a sample's own tags and macrons keep borrowed words out of its language" {
  model = model_of("te iwi hapū", `the <i lang="mi">iwi kai</i> and <i lang="fr">ç</i> hapū`)
  expect model.weigh("iwi").familiarity == :ordinary
  expect model.weigh(prose.spelling("hapū")).familiarity == :ordinary
  expect model.weigh("kai").lean > 0
  expect model.weigh(prose.spelling("ç")).familiarity == :strange
  expect model.knows_pair("iwi", "kai") and not model.knows_pair("the", "iwi")
}

test "a guess in a sample teaches nothing" {
  model = model_of(`te <i lang="mi" data-review>take</i>`, "to take")
  expect model.weigh("take").familiarity == :ordinary
}

test "a pair is two words with only a space between" {
  model = model_of("te take. he", "to take")
  expect model.knows_pair("te", "take") and model.knows_pair("to", "take")
  expect not model.knows_pair("take", "he") and not model.knows_pair("take", "te")
}

test "a word that teaches nothing still parts its neighbors" {
  expect not model_of("te", "the hapū take").knows_pair("the", "take")
}

test "a known word that ends in 's isn't taken for a possessive" {
  expect model_of("he he he", "he's").weigh("he's").lean < 0
}

test "each language needs a word" {
  expect model_of("1840", "the") fails NoWords { language: :maori }
  expect model_of("te", "") fails NoWords { language: :english }
}

test "a very long word still has a lean" {
  expect demo_model().weigh("whaka".repeat(2000)).lean == certain
}
