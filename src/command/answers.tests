// A speaker's answers, given by `--answers`.
import server/scenarios { CommandResult, read_file, run_command }
import ../helpers { spelled_out }
import ../main { article, refusal, run_on, tagged, with_tool }

test "answers settle an article, whether or not it has been tagged" with scenarios {
  with_tool(() => {
    page =
      "<h1>take</h1>\n<p>They take the boat. He aha te take?</p>\n<h2>take</h2>\n<h3>take</h3>\n"
    list =
      "take.html:1: Māori! [take]\ntake.html:3: English! [take]\ntake.html:4: English? [take]\n"
    expected = CommandResult {
      stdout: spelled_out(
        "<h1>[mi take]</h1>\n<p>[en They take the boat]. [mi He aha te take]?</p>\n"
          + "<h2>[en take]</h2>\n<h3>[en? take]</h3>\n"
      ),
      stderr: "take.html:4: English? [take]\n",
    }

    expect run_on(page, "take.html", answered: list) == expected
    expect run_on(run_on(page).stdout, "take.html", answered: list) == expected
    expect run_on(expected.stdout, "take.html", answered: list).stdout == expected.stdout
  })
}

test "answers for standard input settle XHTML in the page's own code" with scenarios {
  with_tool(() => {
    start = `<html xmlns="http://www.w3.org/1999/xhtml" lang="en-NZ"><body>`
    en = `<span lang="en-NZ" xml:lang="en-NZ">`
    page = "{start}\n<p>{en}They</span> "
      + `<span lang="mi" xml:lang="mi" data-review="">take</span> `
      + `<b><span data-review='' xml:lang="mi" lang="mi">me</span> `
      + "{en}home</span></b>.</p>\n<h2>take</h2>\n</body></html>\n"
    list = "\u{feff}-:2: EN! They [take me] home  \r\n\r\n-:3: maori! [take]\r\n"
    expect run_on(page, answered: list) == CommandResult {
      stdout: "{start}\n<p>{en}They</span> {en}take</span> <b>{en}me</span> {en}home</span></b>.</p>\n"
        + `<h2><span lang="mi" xml:lang="mi">take</span></h2>`
        + "\n</body></html>\n",
    }
  })
}

test "an answer may give each word its own language" with scenarios {
  with_tool(() => {
    page = "<p>[mi Kua] [en? rite. I] [en hope so].</p>\n<p>[en? He <b>rite, a</b> mate]</p>\n"
    list = "take.html:1: Māori English! Kua [rite. I] hope so\n"
      + "take.html:2: mi mi en en! [He rite, a mate]\n"
    expect run_on(spelled_out(page), "take.html", answered: list) == CommandResult {
      stdout: spelled_out(
        "<p>[mi Kua] [mi rite]. [en I] [en hope so].</p>\n"
          + "<p>[mi He] <b>[mi rite], [en a]</b> [en mate]</p>\n"
      ),
    }
  })
}

test "a guess that's split leaves a plain span only if its tag was wrapped" with scenarios {
  with_tool(() => {
    page = "<p><span lang=\"en\"\n  data-review=\"\">rite. I]</p>\n<p>[en? rite. I]</p>\n"
    list = "take.html:2: Māori English! [rite. I]\ntake.html:3: Māori English! [rite. I]\n"
    expect run_on(spelled_out(page), "take.html", answered: list) == CommandResult {
      stdout: spelled_out("<p><span\n>[mi rite]. [en I]]</p>\n<p>[mi rite]. [en I]</p>\n"),
    }
  })
}

test "lines that look alike go in order, and another article's are passed over" with scenarios {
  with_tool(() => {
    list = "other.html:1: Māori! [take]\ntake.html:1: English? [take]\n"
      + "take.html:1: Māori! [take]\ntake.html:1: English! [take]\n"
    expect run_on(
      "<table><tr><td>take</td><td>take</td><td>take</td></tr></table>\n",
      "take.html",
      answered: list,
    )
      == CommandResult {
        stdout: spelled_out(
          "<table><tr><td>[en? take]</td><td>[mi take]</td><td>[en take]</td></tr></table>\n"
        ),
        stderr: "take.html:1: English? [take]\n",
      }
  })
}

test "a list can be answered over two rounds, though a guess's tag was wrapped" with scenarios {
  with_tool(() => {
    page = "<h1><span lang=\"mi\"\n  data-review=\"\">take</span></h1>\n<p>Haere mai</p>\n"
      + "<h2>take</h2>\n<h3>take</h3>\n"
    list =
      "take.html:2: Māori! [take]\ntake.html:4: English? [take]\ntake.html:5: English? [take]\n"
    in_place = "take.html -o take.html"
    expect run_on(page, in_place, answered: list)
      == CommandResult { stderr: "take.html:4: English? [take]\ntake.html:5: English? [take]\n" }

    saved = read_file("take.html") else panic("it was saved")
    expect run_on(saved, in_place, answered: list.replace("4: English?", "4: English!"))
      == CommandResult {
        stderr: "answers.txt:1: unused answer: it fits no doubt\ntake.html:5: English? [take]\n",
      }

    expect read_file("take.html") == spelled_out(
      "<h1><span lang=\"mi\"\n>take]</h1>\n<p>[mi Haere mai]</p>\n"
        + "<h2>[en take]</h2>\n<h3>[en? take]</h3>\n"
    )
  })
}

test "each unused answer is reported, even with --review, and the others apply" with scenarios {
  with_tool(() => {
    kept = "<p><i lang=\"en\" data-review=\"\">take</i></p>\n<p>[en? take me]</p>\n"
    page = "<h1>take</h1>\n<p>take</p><p>take</p>\n{kept}<h2>take</h2>\n<h3>take</h3>\n"
    list = "take.html:1: Māori! [take]\ntake.html:2: Māori! [take]\ntake.html:3: Māori! [take]\n"
      + "take.html:4: mi mi en! [take me]\ntake.html:5: Māori! te [take]\n"
      + "take.html:7: Māori! [take]\n"
    expect run_on(spelled_out(page), "take.html -r list", answered: list) == CommandResult {
      stdout: spelled_out(
        "<h1>[mi take]</h1>\n<p>[en? take]</p><p>[en? take]</p>\n{kept}"
          + "<h2>[en? take]</h2>\n<h3>[en? take]</h3>\n"
      ),
      stderr: "answers.txt:2: unused answer: it fits no doubt, since its line number and excerpt "
        + "belong to 1 line but 2 doubts\n"
        + "answers.txt:3: unused answer: its run is doubtful through an editor's own markup\n"
        + "answers.txt:4: unused answer: it has 3 languages for 2 words\n"
        + "answers.txt:5: unused answer: it fits no doubt\n"
        + "answers.txt:6: unused answer: it fits no doubt\n",
    }

    expect read_file("list")?.lines().size == 6
  })
}

test "a line may name the article or the output, and it's said if none does" with scenarios {
  with_tool(() => {
    list = "take.html:1: mi! [take]\nout:2: en! [take]\n"
    expect run_on("<p>take\n<p>take", "take.html -o out", answered: list) == CommandResult {}
    expect read_file("out") == spelled_out("<p>[mi take]\n<p>[en take]")

    expect run_on("<p>take", "./take.html -r list", answered: list) == CommandResult {
      stdout: spelled_out("<p>[en? take]"),
      stderr: "answers.txt: no line names ./take.html, so none of its doubts was answered\n",
    }

    expect run_on("<p>take", "take.html -r list", answered: "take.html:1: English? [take]").stderr
      == ""
    expect run_on(article, "take.html", answered: "") == CommandResult { stdout: tagged }
  })
}

test "answers that can't be read are refused, and nothing is written" with scenarios {
  with_tool(() => {
    list = "take.html:1: Māori! [take]\ntake.html:2: Maroi! [take]\n"
    for rest in ["take.html", "take.html -o out -r list"] {
      expect run_on("<h1>take</h1>\n<h2>take</h2>\n", rest, answered: list)
        == refusal(1, "answers.txt:2: expected Māori, Maori, mi, English or en before the !")
    }

    expect run_command("-m mi -e en in --answers out -o out -r list")
      == refusal(2, `the answers can't be read: "out": no such file or folder`)
    expect read_file("out") is none and read_file("list") is none
  })
}
