import ./helpers { prose_of }

fn listed(source: Str) -> Text { listing("a.html", find_doubts(source, prose_of(source))) }

test "a doubt is shown with its line, its guess and a few neighbors" {
  expect listed(`a b c d e f` + "\n" + `“<i lang="mi" data-review>take</i>”, g h i j k l`)
    == "a.html:2: Māori? … b c d e f “[take]”, g h i j k …\n"
}

test "neighbors come from the same passage" {
  expect listed(`<p>a<p>b <i lang="en" data-review="">take</i><p>c`)
    == "a.html:1: English? b [take]\n"
}

test "a run is listed once, until its language or its passage changes" {
  expect listed(`<p lang=mi data-review><b>ta</b>ke me <i lang=en data-review>a</i>`)
    == "a.html:1: Māori? [take me] a\na.html:1: English? take me [a]\n"
  expect listed(`<div lang=mi data-review><p>he<p>me</div>`)
    == "a.html:1: Māori? [he]\na.html:1: Māori? [me]\n"
}

test "a doubt that touches an address is listed" {
  expect listed(`<i lang="mi" data-review>take</i>—www.a.nz`) == "a.html:1: Māori? [take]\n"
}

test "a settled run isn't listed" {
  expect listed(`<i lang="mi">take</i> <i data-review>take</i>`) == ""
}

test "a guess at a third language is listed too" {
  expect listed(`<i lang="fr" data-review>mare</i>`) == "a.html:1: Another language? [mare]\n"
}

test "nothing in an article or its name can send a command to the terminal" {
  source = "a\u{1b}[2J&#27;\u{9b}\u{202e} <i lang=mi data-review>take</i>"
  shown = listing("a\u{1b}", find_doubts(source, prose_of(source)))
  expect shown.contains("[take]")
    and not shown.trim_end().chars.any(char => char.is_unsafe_to_print())
}
