import ./helpers { prose_of }

fn words_of(source: Str) -> Text {
  prose = prose_of(source)
  prose.words.map(word => "{prose.written(word)}").join("|")
}

fn fragments_of(source: Str) -> Text {
  prose_of(source).fragments.map(fragment => source[fragment.start..fragment.end]).join("|")
}

fn gaps_of(source: Str) -> List<Gap> { prose_of(source).words.map(word => word.gap) }

test "words end at spaces and punctuation" {
  expect words_of("Kia ora, e hoa!") == "Kia|ora|e|hoa"
  expect words_of("Māori-language 'iwi' don’t boys' 19th") == "Māori|language|iwi|don’t|boys|19th"
  expect words_of("a&nbsp;b<br>c<sup>1</sup><p>d<p>e") == "a|b|c|d|e"
  expect words_of("") == ""
}

test "numbers, addresses and other scripts aren't words" {
  expect words_of("i te 1840 (https://a.nz/he) me@b.nz www.c.nz λόγος 中文 tau") == "i|te|tau"
}

test "a word that touches an address is still a word" {
  expect words_of("whānau—https://a.nz—te") == "whānau|te"
  expect words_of("īmēra:<a>kupu@reo.nz</a> kuia(www.a.nz)") == "īmēra|kuia"
}

test "an address may be in capitals, and a word that only resembles one isn't one" {
  expect words_of("WWW.EXAMPLE.NZ te") == "te"
  expect words_of("Awww. Hui@kāinga. www.") == "Awww|Hui|kāinga|www"
}

const address_list = """
  https://a.nz/te_reo?he=1,2#take HTTP://A.NZ www.māori.nz/(te) WWW.A.NZ te.reo+1@māori.nz
  mailto:kupu@a.nz
  """

test "an address hides its own words and no others, however it's set off" {
  for address in address_list.words() {
    for word in ["whānau", "Awww", "don’t"] {
      for before in [" ", "—", "–", "…", ":", ",", "/", "(", "[", "\"", "“", "&lt;", ". ", "<br>"] {
        for after in [" ", "—", "…", "\"", "”", "&gt;", ". ", "), ", "<br>"] {
          source = "{word}{before}<a>{address}</a>{after}{word}"
          expect words_of(source) == "{word}|{word}"
          expect words_of("{source}{before}{address}") == "{word}|{word}"
        }
      }
    }
  }
}

test "an @ by itself doesn't make an address" {
  expect words_of("@te.reo tātou@kāinga") == "te|reo|tātou|kāinga"
}

test "rarer spaces, hyphens, marks and letters are known" {
  expect words_of("te\u{200b}reo Hawai\u{2bb}i a\u{20dd}b") == "te|reo|Hawai\u{2bb}i|a\u{20dd}b"
  expect gaps_of("a\u{2010}b\u{2011}c' d") == [:passage, :space, :space, :shift]
}

test "a line with only a tag on it isn't empty" {
  expect gaps_of("a\n<span>\nb</span>") == [:passage, :space]
}

test "a macron stays in its word however it's typed" {
  source = "whānau wha\u{304}nau wh&#257;nau WH&Amacr;&shy;NAU"
  expect fragments_of(source) == source.replace(" ", "|")
  prose = prose_of(source)
  expect prose.words.all(word => spelling(prose.written(word)) == spelling("whānau"))
  expect spelling("māte") != spelling("mate")
  expect spelling("Don’t") == "don't"
}

test "a reference is never split" {
  expect fragments_of("a&amp;b&own-name;c&#x2014;d R&D") == "a|b|c|d|R|D"
  expect fragments_of("wh&ā;nau &a:b; &amp:c; &1a;") == "wh|nau"
}

test "what only resembles a reference still has words" {
  expect fragments_of("&Māori &ā b; &1ā; &·a; &a×b; &;c") == "Māori|ā|b|1ā|a|a|b|c"
}

test "a word goes on through inline tags, but not past the end of its language" {
  expect words_of("<b>whaka</b>pa<!-- -->pa") == "whakapapa"
  expect fragments_of("<b>whaka</b>pa<!-- -->pa") == "whaka|pa|pa"
  expect words_of("<i lang=mi>iwi</i>s") == "iwi|s"
}

test "a part of the source holds each word that has a fragment there, whole or not" {
  fragments = prose_of("a <b>b c</b>d").fragments
  expect held_between(fragments, 0, 7)
    == Held { words: WordRange { first: 0, last: 1 }, is_whole: true }
  expect held_between(fragments, 2, 12)
    == Held { words: WordRange { first: 1, last: 2 }, is_whole: false }
  expect held_between(fragments, 12, 13)?.is_whole == false
  expect held_between(fragments, 1, 5) is none
}

test "each word knows the loosest gap before it" {
  expect gaps_of("a b-c, d. e <i>f</i> g")
    == [:passage, :space, :space, :pause, :shift, :shift, :shift]
  expect gaps_of("a<p>1 b 2 c</p>d\ne\r\n \r\nf")
    == [:passage, :passage, :pause, :passage, :space, :passage]
  expect gaps_of("<b>M</b>āori words") == [:passage, :space]
}

test "fences part zones" {
  zones = prose_of("a <b>b</b> <img> c <i lang=mi>d</i> λ e\n\nf").fragments.map(each => each.zone)
  expect zones == [0, 0, 1, 2, 3, 4]
}
