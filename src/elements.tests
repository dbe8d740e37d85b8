// Tags an article around each element in turn. The names here come from the HTML standard and
// NOTES.md, so that one that's dropped from a table is noticed.
import ./helpers { bracketed, in_brackets, model_of, prose_of }
import ./markup { Malformed }

fn marked(source: Str) -> Text {
  bracketed(source, model_of("te whānau te iwi", "the family"))
}

fn names(list: Str) -> List<Text> { list.words().map(name => "{name}") }

// Shows the words that have no language yet.
fn untagged(source: Str) -> Text {
  article = prose_of(source)
  article.words
    .filter(word => word.scope == :untagged)
    .map(word => "{article.written(word)}")
    .join(" ")
}

test "nothing in a script, a style sheet or other raw text is a word or a tag" {
  for name in names("script style textarea title xmp iframe noembed noframes") {
    element = "<{name}>the <b>family </i> <!-- the</{name}>"
    expect marked("te {element} iwi") == "[mi te] {element} [mi iwi]"
  }
}

test "code, menus, pictures and formulas are left alone, and no span holds one" {
  for name in names("code kbd samp tt var datalist option select math svg") {
    element = "<{name}>the <x>family</x></{name}>"
    expect marked("te {element} iwi") == "[mi te] {element} [mi iwi]"
  }

  for element in ["<img>", "<input>", "<hr>", "<audio></audio>", "<svg/>", "<math><mi/></math>"] {
    expect marked("te {element} iwi") == "[mi te] {element} [mi iwi]"
  }
}

test "a recording's fallback words are tagged, and its tags then keep their own roles" {
  for name in names("audio video picture") {
    expect marked("te <{name}><source><p>the family</p></{name}> iwi")
      == "[mi te] <{name}><source><p>[en the family]</p></{name}> [mi iwi]"
  }

  source = "a <audio>b</audio> c <video>d<svg></svg></video> e"
  expect prose_of(source).words[1..].map(word => word.gap) == [:pause, :pause, :passage, :passage]
}

test "a formula, a picture or a script is left alone under a namespace's prefix too" {
  for name in names("m:math mml:math svg:svg svg:style h:script") {
    expect untagged("<html xmlns>a<{name}>b<x:y>c</x:y></{name}>d</html>") == "a d"
  }

  expect untagged("<p>a<o:p>b</o:p>") == "a b"
}

test "an element with a prefix is a block, and its contents aren't raw text" {
  expect prose_of("a <x:b>b</x:b> c <x:audio>d</x:audio> e").words.all(word => word.gap == :passage)
  expect markup.read("<h:script><b></h:script>") fails Malformed { fault: :crossed(_, "b"), .. }
}

test "a video's end tag can stand for one that's left out inside it, and <audio>'s can't" {
  for name in names("video picture x:audio") {
    expect untagged("<{name}><p lang=mi>a</{name}>b") == "b"
  }

  expect markup.read("<audio><p>a</audio>") fails Malformed { fault: :crossed("audio", "p"), .. }
}

test "no span holds a block, or an element that HTML doesn't define" {
  for name in names("div p h1 li td pre blockquote table button entry") {
    expect marked("te <{name}>whānau</{name}> iwi")
      == "[mi te] <{name}>[mi whānau]</{name}> [mi iwi]"
  }
}

// Checks that a span may hold each element, and how it parts the words around it.
fn expect_inline(list: Str, gaps: [Gap]) {
  for name in names(list) {
    source = "te <{name}>whā</{name}>nau iwi"
    expect marked(source) == "[mi {in_brackets(source)}]"
    expect prose_of(source).words[1..].map(word => word.gap) == gaps
  }
}

test "a span may hold an inline element" {
  expect_inline("span abbr bdi bdo data time font big small ins s strike", [:space, :space])
  expect_inline("a b cite dfn em i mark strong u", [:shift, :space])
  expect_inline("del q sub sup", [:shift, :shift, :space])
  expect untagged("whā<wbr>nau<br>iwi") == "whānau iwi"
}

const paragraph_enders = """
  address article aside blockquote center details dialog div dl dt dd fieldset figcaption figure
  footer form h1 h2 h3 h4 h5 h6 header hgroup li main menu nav ol p pre search section summary
  table ul dir listing
  """

test "a heading or another block ends an open paragraph, and its language with it" {
  for name in names(paragraph_enders) {
    expect untagged("<p lang=mi>a<{name}>b</{name}>c") == "b c"
  }

  expect untagged("<p lang=mi>a<hr>b") == "b"
  expect untagged("<p lang=mi>a<xmp></xmp>b") == "b"
}

test "no other element ends a paragraph" {
  for name in names("span a b q code audio button label ruby script select svg entry") {
    expect untagged("<p lang=mi>a<{name}>b</{name}>c") == ""
  }
}

// Checks that each of `enders` ends each of `open`, and that none of `children` does.
fn expect_ended(open: Str, enders: Str, children: Str) {
  for name in names(open) {
    for next in names(enders) {
      expect untagged("<div><{name} lang=mi><{next}></{next}>a</div>") == "a"
    }

    for next in names(children) {
      expect untagged("<div><{name} lang=mi><{next}></{next}>a</div>b") == "b"
    }
  }
}

test "an item, a cell or a row ends at the next one, and not at what it holds" {
  expect_ended("li", enders: "li", children: "p ul div")
  expect_ended("dt dd", enders: "dt dd", children: "p dl div")
  expect_ended("rp rt", enders: "rp rt", children: "b")
  expect_ended("td th", enders: "td th tr thead tbody tfoot", children: "p table")
  expect_ended("tr", enders: "tr thead tbody tfoot", children: "td th")
  expect_ended("caption colgroup", enders: "colgroup thead tbody tfoot tr td th", children: "b")
  expect_ended("thead tbody tfoot", enders: "caption colgroup thead tbody tfoot", children: "tr td")
  expect_ended("optgroup", enders: "optgroup", children: "option")
  expect untagged("<option>a<optgroup>b") == "b"
}

test "the head ends at the first thing that belongs in the body" {
  for rest in ["<body>a", "<p>a", "<h1>a</h1>", "a"] {
    expect untagged("<html><head lang=mi>\n<meta><link><title>b</title>\n{rest}") == "a"
  }

  expect untagged("<head lang=mi> <meta><style></style><noscript>a</noscript></head>b") == "b"
  expect untagged("<html xmlns><head lang=mi>a<p>b</p></head>c</html>") == "c"
}

test "any other element needs its end tag" {
  for name in names("div span a h1 ul dl table select ruby script style plaintext entry") {
    expect markup.read("<{name}>a") fails Malformed { at: 0, fault: :never_closed(_) }
  }
}
