import ./helpers { headwords_of }

// Returns the words at each place where one of the headwords is set off.
fn found(source: Str, texts: [Str]) -> List<Text> {
  document = markup.read(source)
  article = prose.split(source, document)
  find(headwords_of(texts), source, document, article).map(
    place => article.words[place.first..place.last + 1].map(word => article.written(word)).join(" ")
  )
}

test "a headword is plain text, whose words are counted as an article's are" {
  expect Headword.of(" Mate-ATE (2)\n")?.spellings == ["mate", "ate"]
  expect Headword.of("<b>hope &amp; m&#257;te")?.spellings == ["b", "hope", "amp", "m", "te"]
  expect Headword.of(each("", " ", "(2)", "-'", "&#97;", "\u{304}", "λόγος", "www.a.nz")) is none
}

test "punctuation, numbers and inner tags don't matter" {
  for source in [
    `<h2><a href="#">hope</a> (2)</h2>`,
    "<dt>1. hope<sup>3</sup><dd>hope",
    "<strong>ho<u>pe</u>!</strong>",
    "<h1><b>ho</b><i>pe</i></h1>",
    "<em>“hope”<!-- the --><img alt=the></em>'",
  ] {
    expect found(source, ["hope"]) == ["hope"]
  }
}

test "a number that touches a headword doesn't matter, on either side of the tag" {
  expect found("<b>hope2</b> <b>hope</b>2 <span>&#49;</span><b>hope</b>", ["hope"])
    == ["hope2", "hope2", "1hope"]
  expect found("<h1><b><i></i>hope</b><b>2</b></h1>", ["hope"]) == ["hope2"]
}

test "nor does an apostrophe between a headword and a number" {
  expect found("<h2>‘hope’<small>2</small></h2><h2>hope1'1</h2>1'<b>hope</b>", ["hope"])
    == ["hope’2", "hope1'1", "1'hope"]
}

test "an element with another word, or with part of one, sets nothing off" {
  for source in [
    "hope <u>hope</u> <b></b>hope",
    "<h2>Our hope</h2><h2>hope hope</h2>",
    "<h2>hope <i lang=en>noun</i></h2>",
    "<b>hope</b>ful un<b>hope</b> <b>hope</b><u>2</u>x",
    "<b>ho</b>pe ho<b>pe</b> <b>ho</b><b>pe</b> ho<b></b>pe",
    "<b>hope</b>'s <b>hope's</b> <b>hope</b>&#772;",
    "<b>hope</b>@teara.nz <code><b>hope</b></code>",
  ] {
    expect found(source, ["hope"]).is_empty()
  }
}

test "what isn't a word elsewhere isn't another word" {
  expect found("<h1>hope <code>n</code> λόγος www.a.nz</h1>", ["hope"]) == ["hope"]
}

test "case and the way a macron is typed don't matter, but the macron does" {
  source = "<b>mate</b> <b>MĀTE</b> <b>ma\u{304}te</b> <b>m&amacr;te</b> <b>mäte</b>"
  expect found(source, [each("Māte", "ma\u{304}te")]) == ["MĀTE", "ma\u{304}te", "māte"]
  expect found(source, ["MATE"]) == ["mate"]
}

test "several words have to be all there, in order, in one element" {
  expect found("<h1>mate, <i>ate</i></h1><dt>mate-<br>ate", ["mate ate"])
    == ["mate ate", "mate ate"]
  expect found("<h1>ate mate</h1><i>mate</i> <i>ate</i> <b>mateate</b>", ["mate ate"]).is_empty()
  expect found("<h1>mate ate</h1>", ["mate", "ate"]).is_empty()
}

test "each headword is found, even inside an element that sets off none, or another" {
  source = "<h1>Our <i>hope</i></h1><h2><b>mate</b> ate</h2>"
  expect found(source, ["mate ate", "hope", "mate", "pure", "hope"]) == ["hope", "mate", "mate ate"]
  expect found(source, []).is_empty()
}
