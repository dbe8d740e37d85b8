import ./helpers { bracketed, demo_model, headwords_of, in_brackets, prose_of, spelled_out }

fn marked(source: Str) -> Text { bracketed(source, demo_model()) }

test "each run is wrapped" {
  expect mark("<p>The word whānau means family.</p>", demo_model()).text
    == `<p><span lang="en">The word</span> <span lang="mi">whānau</span> `
      + `<span lang="en">means family</span>.</p>`
  expect marked("Take the boat. He aha te take?") == "[en Take the boat]. [mi He aha te take]?"
  expect marked("") == ""
}

test "doubtful words get a span of their own, and are listed" {
  expect marked("the façade of it") == "[en the] [en? façade] [en of it]"
  expect mark("the façade of it", demo_model()).doubts
    == [Doubt { line: 1, guess: :english, excerpt: "the [façade] of it" }]
}

test "a run holds whole inline elements, and is split where it would cross one" {
  expect marked("Ko <b>te</b> reo<br>te mauri") == "[mi Ko <b>te</b> reo<br>te mauri]"
  expect marked("Ko te <b>whānau means</b> the family")
    == "[mi Ko te] <b>[mi whānau] [en means]</b> [en the family]"
  expect marked("<b>whaka</b>papa") == "<b>[mi whaka]</b>[mi papa]"
  expect marked("<li>te whānau<li>te hapū") == "<li>[mi te whānau]<li>[mi te hapū]"
}

test "a run never holds a picture, code, a tooltip or another script" {
  expect marked(`te whānau <img alt="family"> te hapū <code>x</code> te iwi λ te waka`)
    == `[mi te whānau] <img alt="family"> [mi te hapū] <code>x</code> [mi te iwi] λ [mi te waka]`
  expect marked(`te <a title="family">whānau</a> nui`)
    == `[mi te] <a title="family">[mi whānau]</a> [mi nui]`
}

test "a run never holds an element with a language or a label, even an empty one" {
  attribute = each("lang", "xml:lang", "title", "aria-label")
  expect marked("te whānau <i {attribute}=fr></i> te hapū")
    == "[mi te whānau] <i {attribute}=fr></i> [mi te hapū]"
}

test "a run never holds an empty line" {
  expect marked("te whānau\n\nte hapū\nte iwi") == "[mi te whānau]\n\n[mi te hapū\nte iwi]"
}

test "a run never holds CDATA or a stray end tag, and no span lands in one" {
  expect prose_of("<html xmlns>te<![CDATA[ the ]]>iwi</html>").fragments.map(each => each.zone)
    == [1, 2]
  expect marked("te whānau </br> te </>iwi") == "[mi te whānau] </br> [mi te </>iwi]"
}

test "existing tags are kept, even where the samples disagree" {
  expect marked(`the <i lang="en">whānau</i> and <i lang="mi">family</i> are here`)
    == `[en the] <i lang="en">whānau</i> [en and] <i lang="mi">family</i> [en are here]`
  expect marked(`<p lang="fr">te whānau<p>te whānau`) == `<p lang="fr">te whānau<p>[mi te whānau]`
}

test "the page's own code is used for its language, unless it isn't one" {
  expect marked(`<html lang="en-NZ">the whānau`)
    == `<html lang="en-NZ"><span lang="en-NZ">the] [mi whānau]`
  expect marked(`<html lang=" en-NZ ">the`) == `<html lang=" en-NZ "><span lang="en-NZ">the]`
  expect marked(`<html lang='en-"><b'>the`) == `<html lang='en-"><b'>[en the]`
}

test "XHTML gets both of its language attributes" {
  expect marked(`<?xml version="1.0"?><html>whānau</html>`)
    == `<?xml version="1.0"?><html><span lang="mi" xml:lang="mi">whānau]</html>`
}

test "macrons, references, line ends and a byte order mark stay as they were typed" {
  expect marked("\u{feff}ngā\r\nwha\u{304}nau &amp; hap&umacr;\r\n")
    == "\u{feff}[mi ngā\r\nwha\u{304}nau &amp; hap&umacr;]\r\n"
}

fn with_headword(headword: Str, source: Str) -> Marked {
  mark(source, demo_model(), headwords_of([headword]))
}

test "a headword sways no neighbor, though a tag in its place would" {
  expect marked("<i>the</i> take") == "<i>[en the]</i> [en? take]"
  expect in_brackets(with_headword("the", "<i>the</i> take").text) == "<i>[mi the]</i> [en? take]"
  expect marked("<i lang=mi>the</i> take") == "<i lang=mi>the</i> [mi? take]"
}

test "a headword parts a doubtful run, and the rest is still listed" {
  source = "façade <b>garçon</b> façade"
  expect mark(source, demo_model()).doubts.map(doubt => doubt.excerpt) == ["[façade garçon façade]"]
  expect with_headword("garçon", source).doubts.map(doubt => doubt.excerpt)
    == ["[façade] garçon façade", "façade garçon [façade]"]
}

test "a headword that has a tag keeps it, and a guess is still listed" {
  source = spelled_out("<h1 lang=en>take</h1><h2>[en take]</h2><h3>[en? take]</h3>")
  expect with_headword("take", source)
    == Marked { text: source, doubts: [Doubt { line: 1, guess: :english, excerpt: "[take]" }] }
  expect in_brackets(with_headword("the boat", "<h1><i lang=en>the</i> boat</h1>").text)
    == "<h1><i lang=en>the</i> [mi boat]</h1>"
}
