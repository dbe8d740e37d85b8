// Shows each stretch of prose, with the language of its existing tag.
fn outline(source: Str) -> Text {
  read(source).pieces
    .filter_map(piece => {
      :text(stretch) = piece else return none
      text = source[stretch.start..stretch.end]
      match stretch.scope {
        :doubtful(language) => "{language?.code else "other"}?{text}"
        :untagged => "{text}"
        :tagged(language) => "{language?.code else "other"}:{text}"
      }
    })
    .join("|")
}

test "a language tag covers all that's inside it, until another does" {
  expect outline(`a<p lang=mi>b<b>c</b><i LANG='en-NZ'>d</i></p>e`) == "a|mi:b|mi:c|en:d|e"
  expect outline(`<i xml:lang="mi">a</i><i lang="fr">b</i><i lang="">c</i>`)
    == "mi:a|other:b|other:c"
  expect outline(`<i lang="&#109;i">a</i><i data-lang="mi">b</i>`) == "mi:a|b"
}

test "xml:lang wins over lang, whichever comes first" {
  expect outline(`<i lang="en" xml:lang="mi">a</i><i xml:lang="mi" lang="en">b</i>`) == "mi:a|mi:b"
  expect outline(`<html lang="en" xml:lang="fr">a`) == "other:a"
  expect read(`<html lang="en" xml:lang="mi">a`).page_tag == "mi"
}

test "a language that's marked for review is only a guess" {
  expect outline(`<i lang="mi" data-review>a<b lang="mi">b</b></i>`) == "mi?a|mi:b"
}

test "English or Māori on the page is only a default" {
  expect outline(`<html lang="en-NZ"><body>a`) == "a"
  expect read(`<html lang="en-NZ"><body>a`).page_tag == "en-NZ"
  expect read(`<html lang="en"><head><body lang="mi">a`).page_tag == "mi"
  expect outline(`<html lang="fr"><body>a`) == "other:a"
  expect outline(`<article lang="en">a</article>`) == "en:a"
  expect outline(`<div lang="mi"><body lang="en">a</body></div>`) == "en:a"
}

const undecided_values: List<Text> = [
  "", " ", "und", "UND", "mul", "\n Mul\t", "en_NZ", " MI_nz ", "eng_NZ", "mri_NZ", "mao_NZ", "en_",
  "en_NZ.UTF-8", "en&#95;NZ",
]

test "some values leave the page's language undecided" {
  for value in undecided_values {
    for page in [
      "<html lang='{value}'><body>a",
      "<body xml:lang='{value}'>a",
      "<html lang='{value}' data-review>a",
      "<html lang='fr' xml:lang='{value}'>a",
      "<html lang='fr'><body lang='{value}'>a",
      "<html lang='en-NZ'><body lang='{value}'>a",
    ] {
      expect outline(page) == "a" and read(page).page_tag is none
    }
  }

  expect outline("<html lang>a") == "a"
}

test "a language wins over an undecided one, as it does over any other" {
  expect outline(`<html lang=""><body lang="fr">a`) == "other:a"
  expect outline(`<html lang="" xml:lang="fr">a`) == "other:a"
  expect read(`<html lang=""><body lang="en-NZ">a`).page_tag == "en-NZ"
  expect outline(`<html lang="fr">a<body lang="">b`) == "other:a|b"
}

test "a value that only resembles an undecided one is a third language" {
  for value in ["fr_FR", "min_ID", "english_NZ", "en _NZ", "_NZ", "und_NZ", "und-Latn", "zxx"] {
    expect outline("<html lang='{value}'>a") == "other:a"
  }
}

test "away from the page's own tags, an undecided value settles the words inside" {
  for value in undecided_values {
    expect outline("<html lang='{value}'>a<p lang='{value}'>b</p>c") == "a|other:b|c"
    expect outline("<div><html lang='{value}'><body>a</body></html>b</div>") == "other:a|b"
    expect outline("<div><html><body lang='{value}'>a</body></html>b</div>") == "other:a|b"
    expect read("<html lang='en-NZ'><p lang='{value}'>a").page_tag == "en-NZ"
  }
}

test "an undecided value settles a page that's pasted straight into a body or a paragraph" {
  outer = each("<html><body>", "<html lang='fr'><body><p lang='mi'>", "<html><p>")
  pasted = each("<html lang=''><body>a</body></html>", "<html><body lang='en_NZ'>a</body></html>")
  expect outline(outer + pasted + pasted) == "other:a|other:a"
  expect read("<html lang='en-NZ'><body><body lang='und'>").page_tag == "en-NZ"
}

test "a page isn't pasted if it follows another, or repeats its <html> before the body" {
  before = each("<html><body></body></html>", "<html><body><p></html>", "<html><head>", "<html>")
  expect outline(before + "<html lang=''><body>a") == "a"
  expect outline(before + "<html><body><html lang=''>a") == "other:a"
}

test "a page that's pasted inside an element isn't the page" {
  expect outline(`<div lang="fr"><html><body lang="en">a</body></html></div>`) == "en:a"
  expect outline(`<div><html lang="mi"><body>a</body></html>b</div>`) == "mi:a|b"
}

test "nothing in a pasted page ends an element around it" {
  around = each("", "<html><body>", "<div><html><body>")
  closer = if around.starts_with("<div>") { "</div>" } else { "" }
  for (name, inside) in [
    ("p", "<p>b</p>"),
    ("p", "<h1>b</h1>"),
    ("p", "<p><ul></ul></p>b"),
    ("p", "<html><body></body></html>b"),
    ("li", "<li>b"),
    ("td", "</td>b"),
  ] {
    for page in [
      "<html><body>{inside}</body></html>",
      "<!DOCTYPE html><HTML><head><title>x</title><BODY>{inside}</HTML>",
      "<head><body>{inside}</body>",
      "<html>{inside}</html>",
    ] {
      expect outline("{around}<{name} lang=mi>a{page}c</{name}>d{closer}") == "mi:a|mi:b|mi:c|d"
    }
  }
}

test "a page is pasted if the outer body has begun, even with no <body> tag" {
  for start in ["<body>a", "a", "<head>a", "<h1>a</h1>"] {
    source = "<html lang=en-NZ>{start}<html lang=mi><body lang=en>b</body></html>c"
    expect outline(source) == "a|en:b|c" and read(source).page_tag == "en-NZ"
  }

  expect outline("<body>a<html lang=fr><body>b</body></html>c") == "a|other:b|c"
  expect outline("<html><body>a<body lang=fr>b</body>c") == "a|other:b|c"
}

test "a pasted page with no end tags ends with the element around it" {
  end = each("", "</body>", "</BODY>\n</html>")
  for name in ["p", "li", "td", "div"] {
    expect outline("<html><body><{name} lang=mi>a<html lang=fr><body>b</{name}>c{end}")
        .trim_suffix("|\n")
      == "mi:a|other:b|c"
  }
}

test "an end tag leaves only one pasted page, and none if a page's end tag is still to come" {
  expect outline("<p lang=mi>a<body lang=fr>b<body lang=en>c</p>d") == "mi:a|other:b|en:c|en:d"
  later = each("<body></body>", "<!-- </html> -->")
  expect outline("<p lang=mi>a<body lang=fr>b</p>c{later}d") == "mi:a|other:b|other:c|other:d"
}

test "a page that follows another's </body> or </html> is joined to it, and not pasted" {
  pasted = each("", "<html lang=fr><body></body></html>")
  end = each("</body>", "</html>", "</body></html>")
  next = each("<html lang=en><body>", "<html lang=''>", "<body lang=en>")
  expect outline("<html><body><p lang=mi>a{pasted}{end}{next}b") == "mi:a|b"
  expect outline("<body>a</body><html lang=en><body>b") == "a|b"
  expect outline("<div><html lang=fr><body>a</body><html><body>b</div>") == "other:a|b"
  expect outline("<html>a</html><html>b<html lang=en>c</html>d") == "a|b|en:c|d"
}

test "a language ends where an end tag was left out" {
  expect outline(`<p lang=mi>a<p>b`) == "mi:a|b"
  expect outline(`<div><p lang=mi>a</div>b`) == "mi:a|b"
  expect outline(`<ul><li lang=mi><p>a<ul><li>b</ul><li>c</ul>`) == "mi:a|mi:b|c"
  expect outline(`<dl><dt lang=mi>a<dd>b</dl>`) == "mi:a|b"
  expect outline(`<table><tr lang=mi><td><p>a<td>b<tr><td>c</table>`) == "mi:a|mi:b|c"
  expect outline(`<img lang=mi>a`) == "a"
}

test "a language goes on after </body> and </html>, as it does in a browser" {
  expect outline(`<html lang=fr><body>a</body></html>b`) == "other:a|other:b"
  expect outline(`<html><body><p lang=mi>a</body>b<p>c</html>`) == "mi:a|mi:b|c"
  expect outline(`<html lang=fr><body>a</body></html><html lang=en>b`) == "other:a|b"
  expect read("<body><b>a</body>") fails Malformed { fault: :crossed("body", "b"), .. }
}

test "what isn't prose is left out" {
  expect outline(`<!DOCTYPE html><title>a <b></title><!-- <i> b -->c`) == "c"
  expect outline(`<script>if (a<b) "</p>"</script><code>a<b>b</b></code>c`) == "c"
  expect outline(`<svg><title/><path/><text><![CDATA[ > <b> ]]></text></svg>a`) == "a"
  expect outline(`<select><option>a<option>b</select><a title="x > y">c</a>`) == "c"
  expect outline("1 < 2 <ā") == "1 < 2 <ā"
}

test "XHTML is read by XML's rules" {
  for start in [`<?xml version="1.0"?><html>`, `<html xmlns="http://www.w3.org/1999/xhtml">`] {
    expect read(start + "</html>").is_xhtml
    expect read(start + "<p>a<p>b</html>") fails Malformed { fault: :crossed("html", "p"), .. }
    expect read(start + "</li></html>") fails Malformed { fault: :never_opened("li"), .. }
    expect outline(start + `<script/><a lang="mi"/>a<![CDATA[ > b]]><?c > d?></html>`) == "a"
    expect outline(start + `<p lang="mi">a<div>b</div>c</p></html>`) == "mi:a|mi:b|mi:c"
  }

  expect outline(`<?xml version="1.0"?><!DOCTYPE html [<!ENTITY a "b"> %c;]><html>d</html>`) == "d"
  expect not read("<html>").is_xhtml
  expect read(`<?xml version="1.0"?><TEI/>`) fails Malformed { at: 21, fault: :not_xhtml("tei") }
}

test "what comes before an XHTML page isn't prose, and any space may follow <?xml" {
  expect outline(`<!DOCTYPE html [<!ENTITY a "b"> %c;]><html xmlns>d</html>`) == "d"
  expect outline(`<p>a</p><html xmlns>b</html>`) == "a|b"
  expect read("\u{feff}<?xml\nversion='1.0'?><TEI/>") fails Malformed { fault: :not_xhtml(_), .. }
}

test "in XHTML, a comment or a script ends where XML ends it" {
  for hidden in [
    "<!--> a -->",
    "<!---> a -->",
    "<script><![CDATA[ '</script> a <script>' ]]></script>",
    "<script>//<![CDATA[\n write('<script></script>') //]]></script>",
    "<style><!-- </style> a <style> --></style>",
    "<script>if (a<b) c</script>",
  ] {
    expect outline("<html xmlns>{hidden}d</html>") == "d"
  }

  expect read("<html xmlns><script><![CDATA[</script></html>") fails Malformed {
    at: 20,
    fault: :cut_off,
  }

  expect outline("<!-->a<script><![CDATA[</script>b") == "a|b"
}

test "in XHTML, an element's name may begin with a macron" {
  expect outline(`<html xmlns>a<āhua xml:lang="mi">b</āhua>c<_d/>e</html>`) == "a|mi:b|c|e"
  expect read(`<?xml version="1.0"?><āhua/>`) fails Malformed { fault: :not_xhtml("āhua"), .. }
  expect outline("<html xmlns>1 < 2 <£3</html>") == "1 < 2 <£3"
}

test "XML's rules hold around an XHTML page too" {
  expect outline("<html xmlns>a</html><?b > c ?>") == "a"
  expect outline(`<!DOCTYPE html [<!ENTITY a "<br/><br/>b">]><html xmlns>c</html>`) == "c"
  expect outline(`<?xml version="1.0"?><!DOCTYPE html [<!ENTITY a "<i>b</i>">]><html>c</html>`)
    == "c"
}

test "in XHTML, a script's end isn't hidden by the start of another in its CDATA" {
  expect outline("<html xmlns><script><![CDATA[ <!-- <script> ]]></script>a</html>") == "a"
}

test "in XHTML, an element that should be empty is refused if it isn't" {
  name = each("br", "img", "source", "link")
  expect outline("<html xmlns>a<{name}>\n</{name}>b<{name}>c</html>") == "a|\n|b|c"
  for contents in ["a", "<b>a</b>", "a<{name}/>", "a<hr>"] {
    source = "<html xmlns><{name} xml:lang='mi'>{contents}</{name}></html>"
    expect read(source) fails Malformed { fault: :not_empty(_), .. }
  }
}

test "harmless stray end tags are passed over" {
  expect outline(`<p lang=mi>a<ul><li>b</ul></p>c</br>d</body>`) == "mi:a|b|c|d"
}

test "tags that cross or don't match are refused" {
  expect read("<b>a<i>b</b></i>") fails Malformed { at: 8, fault: :crossed("b", "i") }
  expect read("<p><b>a</p>") fails Malformed { at: 7, fault: :crossed("p", "b") }
  expect read("<b><p>a</b>") fails Malformed { at: 7, fault: :crossed("b", "p") }
  expect read("a</span>") fails Malformed { at: 1, fault: :never_opened("span") }
  expect read("<p>a<i lang=mi>b") fails Malformed { at: 4, fault: :never_closed("i") }
  expect read("<span/>a") fails Malformed { at: 0, fault: :never_closed("span") }
  expect read(`a<a href="b>c`) fails Malformed { at: 1, fault: :cut_off }
}

// Shows the tags of the guess span that gives each stretch its language.
fn guessed_by(source: Str) -> List<Text> {
  document = read(source, with_guesses: true)
  document.pieces.filter_map(piece => {
    :text(stretch) = piece else return none
    at = document.guessed_by.get(stretch.parent) else return ""
    GuessSpan { start_tag, end_tag } = document.guess_spans[at]
    source[start_tag.start..start_tag.end] + source[end_tag.start..end_tag.end]
  })
}

test "a guess span gives its language to all that's inside it, until another tag does" {
  outer = "<span lang=mi data-review>"
  inner = "<SPAN data-review='' xml:lang=fr>"
  expect guessed_by("a{outer}b<span>c</span>{inner}d</SPAN ><i lang=en data-review>e</i>f</span>")
    == ["", "{outer}</span>", "{outer}</span>", "{inner}</SPAN >", "", "{outer}</span>"]
}

test "a span that's sure, or has another attribute, isn't a guess span" {
  attributes = each("lang=mi", "data-review", "lang=mi data-review class=x")
  expect guessed_by("<span {attributes}>a</span>") == [""]
}

fn set_off(source: Str) -> List<Text> {
  read(source).set_off.map(element => "{source[element.start..element.end]}")
}

test "headings, terms, bold and italics are noted as they end" {
  name = each("h1", "h2", "h3", "h4", "h5", "H6", "dt", "dfn", "b", "strong", "i", "em")
  expect set_off("a<{name}>b</{name}>c") == ["<{name}>b"]
  expect set_off("<h1><b>a</b><i>b</i></h1>") == ["<b>a", "<i>b", "<h1><b>a</b><i>b</i>"]
}

test "no other element sets anything off, and nor does an empty one in XHTML" {
  name = each("p", "dd", "th", "u", "a", "span", "cite", "mark", "q", "header", "h7", "title")
  expect set_off("<{name}>a</{name}>").is_empty()
  expect set_off("<html xmlns><b/>a</html>").is_empty()
}

test "a term with no end tag ends where a browser ends it" {
  expect set_off("<dl><dt>a<dt>b<p>c<dd>d<dt>e</dl>f") == ["<dt>a", "<dt>b<p>c", "<dt>e"]
  expect set_off("<table><tr><td><dt>a<td>b</table>") == ["<dt>a"]
  expect set_off("<body><dt>a</body>b") == ["<dt>a</body>b"]
}
