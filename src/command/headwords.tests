// Headwords, named by `--headword`.
import server/scenarios { CommandResult, read_file }
import ../helpers { spelled_out }
import ../main { article, refusal, run_on, short_english, with_tool }

// A sample in which "hope", "mate", "ate" and "more" are English. No Māori one has them.
const hopeful = "{short_english} We hope the old mate ate more."

test "a headword that's set off is sure Māori, and elsewhere it's labeled as usual" with scenarios {
  with_tool(() => {
    page = "<h1>hope</h1>\n<p><b>hope</b> (noun) the waist. We hope the boat is old.</p>\n"
    expect run_on(page, "--headword hope", english: hopeful) == CommandResult {
      stdout: spelled_out(
        "<h1>[mi hope]</h1>\n"
          + "<p><b>[mi hope]</b> ([en? noun]) [en the waist. We hope the boat is old].</p>\n"
      ),
      stderr: "-:2: English? hope ([noun]) the waist. We hope the …\n",
    }

    story = "<h1>take</h1>\n<p>Read the story of <i>take</i> to the old mate.</p>\n<p>take</p>\n"
    expect run_on(story, "-w take", english: hopeful) == CommandResult {
      stdout: spelled_out(
        "<h1>[mi take]</h1>\n"
          + "<p>[en Read the story of] <i>[mi take]</i> [en to the old mate].</p>\n"
          + "<p>[mi? take]</p>\n"
      ),
      stderr: "-:3: Māori? [take]\n",
    }
  })
}

test "a headword is set off whatever its case, punctuation, numbers and inner tags" with scenarios {
  with_tool(() => {
    page = "<h2><a href=\"#\">Hope</a> (2)</h2>\n<dl><dt>HOPE<sup>3</sup></dt><dd>hope</dd></dl>\n"
      + "<p><strong>ho<u>pe</u>!</strong> <dfn>hope</dfn>, <em>“hope”</em></p>\n"
    expect run_on(page, "-w Hope", english: hopeful) == CommandResult {
      stdout: spelled_out(
        "<h2><a href=\"#\">[mi Hope]</a> (2)</h2>\n"
          + "<dl><dt>[mi HOPE]<sup>3</sup></dt><dd>[en hope]</dd></dl>\n"
          + "<p><strong>[mi ho]<u>[mi pe]</u>!</strong> <dfn>[mi hope]</dfn>, "
          + "<em>“[mi hope]”</em></p>\n"
      ),
    }
  })
}

test "a headword that's never set off changes nothing" with scenarios {
  with_tool(() => {
    page = "<h2>Our hope</h2>\n<p>We <b>hope</b>ful, we <u>hope</u>, we <i>hope the</i> boat.</p>\n"
      + "<h3>mate</h3>\n"
    expect run_on(page, "-w hope -w māte -w pure", english: hopeful) == CommandResult {
      stdout: spelled_out(
        "<h2>[en Our hope]</h2>\n"
          + "<p>[en We <b>hope</b>ful, we <u>hope</u>, we <i>hope the</i> boat].</p>\n"
          + "<h3>[en mate]</h3>\n"
      ),
    }
  })
}

test "there may be several headwords, of several words, in XHTML" with scenarios {
  with_tool(() => {
    start = `<html xmlns="http://www.w3.org/1999/xhtml" lang="en-NZ"><body>`
    en = `<span lang="en-NZ" xml:lang="en-NZ">`
    mi = `<span lang="mi" xml:lang="mi">`
    page = "{start}\n<h1>mate ate</h1>\n<h2>ate mate</h2>\n"
      + "<p>The old <i>mate</i> ate. Read <i>more</i>.</p>\n</body></html>\n"
    expect run_on(page, "-w 'mate ate' -w more", english: hopeful) == CommandResult {
      stdout: "{start}\n<h1>{mi}mate ate</span></h1>\n<h2>{en}ate mate</span></h2>\n"
        + "<p>{en}The old <i>mate</i> ate. Read</span> <i>{mi}more</span></i>.</p>\n"
        + "</body></html>\n",
    }
  })
}

test "a headword shares a span with sure Māori beside it" with scenarios {
  with_tool(() => {
    expect run_on("<p>He aha te take? Ko te <i>hope</i> tēnei.</p>\n", "-w hope", english: hopeful)
      == CommandResult {
        stdout: spelled_out("<p>[mi He aha te take? Ko te <i>hope</i> tēnei].</p>\n"),
      }
  })
}

test "answers fit the doubts that a headword leaves" with scenarios {
  with_tool(() => {
    list = "-:1: Māori! [take]\n-:2: English! [take]\n"
    expect run_on("<h1>take</h1>\n<p>take</p>\n", "-w take", answered: list, english: hopeful)
      == CommandResult {
        stdout: spelled_out("<h1>[mi take]</h1>\n<p>[en take]</p>\n"),
        stderr: "answers.txt:1: unused answer: it fits no doubt\n",
      }
  })
}

test "a headword with no word is refused, and nothing is written" with scenarios {
  with_tool(() => {
    for rest in ["", " in -o in -r list"] {
      for text in ["(2)", "", " "] {
        expect run_on("<h1>hope</h1>\n", "-w hope -w '{text}'{rest}", english: hopeful)
          == refusal(2, "the headword \"{text}\" has no word")
      }
    }

    expect read_file("in") == article and read_file("list") is none
  })
}
