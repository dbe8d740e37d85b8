import ./helpers { in_brackets, with_answers }

// Settles an article that's already tagged, and checks that a second run changes nothing.
fn settle_with(shown: Str, lines: [Str]) -> Settled {
  (tagged, entries) = with_answers(shown, lines)
  once = settle(tagged, entries)
  expect settle(once.article, entries).article == once.article
  once
}

fn settled(shown: Str, lines: [Str]) -> Text { in_brackets(settle_with(shown, lines).article.text) }

test "each span of an answered run is made sure, and none is merged" {
  expect settled("[mi te] [en? take] <b>[en? me]</b> [mi te]", ["1: mi! te [take me] te"])
    == "[mi te] [mi take] <b>[mi me]</b> [mi te]"
  expect settled("[en? a] [en? b c] [en? d]", ["1: mi mi en en! [a b c d]"])
    == "[mi a] [mi b] [en c] [en d]"
}

test "a span with one language keeps its place, however its tags were written" {
  article = "<SPAN data-review lang=fr>“<b>take</b> <img> me”</SPAN >"
  expect settled(article, ["1: {each("mi", "mi mi")}! [take me]"]) == "[mi “<b>take</b> <img> me”]"
}

test "a span with two languages is split as any run is" {
  expect settled("[en? “a, b <i>c d</i> 1 e <img> f!”]", ["1: mi mi mi en en en! [a, b c d 1 e f]"])
    == "“[mi a, b] <i>[mi c] [en d]</i> 1 [en e] <img> [en f]!”"
  expect settled("[en? a wha<b>ka b</b>]", ["1: en mi en! [a whaka b]"])
    == "[en a] [mi wha]<b>[mi ka] [en b]</b>"
}

test "spans that lie inside each other are all rewritten" {
  expect settled("[mi? [en? take]]", ["1: mi! [take]"]) == "[mi [mi take]]"
  expect settled("[en? a b[en? c d]e f]", ["1: mi en en mi! [a bc de f]"])
    == "[mi a] [en b][en c d][en e] [mi f]"
  expect settled("[mi? a [en? b]]", ["1: mi! a [b]"]) == "[mi? a [mi b]]"
  expect settled("[mi? [en? a] b]", ["1: mi! [a] b"]) == "[mi? [mi a] b]"
}

test "an answer gets the page's code, and xml:lang in XHTML" {
  page = `<html xmlns="x" lang="en-NZ">`
  english = `<span lang="en-NZ" xml:lang="en-NZ">`
  maori = `<span lang="mi" xml:lang="mi">`
  expect settled("{page}<p>[mi? a]</p><p>[mi? b c]</p></html>", ["1: en! [a]", "1: en mi! [b c]"])
    == "{page}<p>{english}a]</p><p>{english}b] {maori}c]</p></html>"
}

test "an answer sways no other word, and only the remaining doubts are listed" {
  once = settle_with("[mi? take] [en? me]", ["1: en! [take] me", "2: mi! [take]"])
  expect in_brackets(once.article.text) == "[en take] [en? me]"
  expect review.listing("a", once.article.doubts) == "a:1: English? take [me]\n"
  expect once.unused == [Unused { number: 2, reason: :no_doubt }]
}

test "a tag keeps its line breaks" {
  broken = "<p><span lang=en\r\ndata-review>take</span\n>\n"
  expect settled("{broken}<p>[en? mate]", ["2: mi! [take]"])
    == "<p><span lang=\"mi\"\r\n>take</span\n>\n<p>[en? mate]"
  expect settled("{broken}<p>[en? take]", ["2: mi! [take]"])
    == "<p><span lang=\"mi\"\r\n>take</span\n>\n<p>[en? take]"
}

test "a span that's split stays as a plain one, if either of its tags has a line break" {
  lines: List<Str> = ["1: mi en! [a b]", "2: mi en! [c d]", "3: mi en! [e f]"]
  expect settled("<p>[en? a b]<p><span lang=en\ndata-review>c d]<p>\n[en? e f</span\r\n>", lines)
    == "<p>[mi a] [en b]<p><span\n>[mi c] [en d]]<p>\n<span>[mi e] [en f]</span\r\n>"
}

test "a span that's split stays as a plain one, if the text around its tags would join" {
  expect settled("&[en? #97; b c]", ["1: mi en! [b c]"]) == "&<span>#97; [mi b] [en c]]"
  expect settled("<[en? /1 b c]", ["1: mi en! [b c]"]) == "<<span>/1 [mi b] [en c]]"
  expect settled("<[en? ?1 b c]>", ["1: mi en! [b c]"]) == "<<span>?1 [mi b] [en c]]>"
}

test "a span that's split stays as a plain one, if a block in it would end the paragraph" {
  expect settled("<div lang=mi><p lang=fr>[en? a b<hr>] c</p></div>", ["1: mi en! [a b]"])
    == "<div lang=mi><p lang=fr><span>[mi a] [en b]<hr>] c</p></div>"
}

test "an answer may join two words, unless another would then fit on a second run" {
  article = "[mi iwi][en? s] [mi a b c d] [en? take]"
  first = "1: mi! iwi[s] a b c d take"
  expect settled(article, [first]) == "[mi iwi][mi s] [mi a b c d] [en? take]"

  once = settle_with(article, [first, "1: mi! iwis a b c d [take]"])
  expect in_brackets(once.article.text) == article
  expect once.unused.map(each => each.reason) == [:unstable, :no_doubt]
}
