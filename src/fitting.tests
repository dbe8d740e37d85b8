import ./helpers { prose_of, with_answers }

fn fit_of(shown: Str, lines: [Str]) -> Fit {
  (tagged, entries) = with_answers(shown, lines)
  fit(entries, tagged.doubts, markup.read(tagged.text, with_guesses: true), prose_of(tagged.text))
}

// Returns the number of each answer that's used, and the position of its run's first word.
fn used(shown: Str, lines: [Str]) -> List<(Int, Int)> {
  fit_of(shown, lines).decisions.map(decision => (decision.number, Int(decision.run.words.first)))
}

fn reasons(shown: Str, lines: [Str]) -> List<Reason> {
  found = fit_of(shown, lines)
  expect found.decisions.is_empty()
  found.unused.map(each => each.reason)
}

test "an answer fits the doubt with its line and its excerpt, in any order" {
  article = "<p>[en? take]\n<p>[mi te] [en? take]\n<p>[en? take]"
  expect used(article, ["3: mi! [take]", "2: en! te [take]", "1: English? [take]"])
    == [(1, 3), (2, 2)]
  expect reasons(article, ["2: mi! [take]", "1: mi! [Take]", "4: mi! [take]", "5: mi? [take]"])
    == [:no_doubt, :no_doubt, :no_doubt]
}

test "lines that look alike go in order with their doubts, if there are as many" {
  article = "<p>[en? take]<p>[mi? take]<p>[en? take]"
  expect used(article, ["1: English? [take]", "1: en! [take]", "1: mi! [take]"]) == [(2, 1), (3, 2)]
  expect reasons(article, ["1: mi! [take]", "1: mi? [take]"]) == [:counts_differ(2, 3)]
  expect reasons("[en? take]", ["1: mi! [take]", "1: mi! [take]"])
    == [:counts_differ(2, 1), :counts_differ(2, 1)]
}

test "several languages have to be one for each word" {
  article = "[en? <b>ta</b>ke-me 12 a]"
  expect used(article, ["1: {each("mi", "mi en mi", "en en en")}! [take-me 12 a]"]) == [(1, 0)]
  expect reasons(article, ["1: mi mi! [take-me 12 a]"]) == [:wrong_count(2, 3)]
  expect reasons(article, ["1: mi mi en en! [take-me 12 a]"]) == [:wrong_count(4, 3)]
}

test "an editor's own markup isn't answered, even if it has just part of a word" {
  article = each(
    "<i lang=en data-review>take me</i>",
    "<p lang=en data-review>[en? take] me",
    "<span lang=en data-review class=x>take me</span>",
    "[en? take m]<i lang=en data-review>e</i>",
    "[en? take <i lang=en data-review>me</i>]",
  )
  expect reasons(article, ["1: mi! [take me]"]) == [:editors_markup]
}

test "a span that holds a word outside the run is an editor's" {
  expect reasons("[en? <p>take</p><p>me</p>]", ["1: mi! [take]", "1: mi! [me]"])
    == [:editors_markup, :editors_markup]
  expect reasons("[en? take <i lang=mi>te</i>]", ["1: mi! [take] te"]) == [:editors_markup]
  expect reasons("[en? [mi te] take]", ["1: mi! te [take]"]) == [:editors_markup]
}

test "only the markup that makes a word doubtful counts" {
  expect used("<p lang=mi data-review>te <a href=x>[en? <b id=y>take</b>]</a>", [
    "1: mi! te [take]",
  ]) == [(1, 1)]
}
