// These tests run the real main on a simulated machine.
import server/scenarios {
  CommandResult, check_all_or_nothing, check_concurrent, read_file, run_command, start_command,
  write_file,
}
import ./helpers { english_sample, maori_sample, spelled_out }

const article = "<p>He aha te take?</p>\n"
const tagged = `<p><span lang="mi">He aha te take</span>?</p>` + "\n"

fn with_tool(scene: fn()) {
  files: List<(Str, [u8])> = [("mi", maori_sample), ("en", english_sample), ("in", article)]
  scenarios.run(main, autostart: false, files: files, scene)
}

const short_maori = "He aha te take o tēnei hui? Ko te take nui, ko te reo. Kei te pai ahau. "
  + "Haere mai ki te whare."

const short_english =
  "They take the boat to the island. Read the story of the old house. We take our time."

// Runs the command with short samples. The page is both standard input and take.html, so `options`
// choose which is read. Any answers are given as answers.txt, which mustn't change.
fn run_on(
  page: Str,
  options: Str = "",
  answered: Str? = none,
  english: Str = short_english,
) -> CommandResult {
  write_file("mi.txt", short_maori)
  write_file("en.txt", english)
  write_file("take.html", page)
  command = "-m mi.txt -e en.txt {options}"
  list = answered else return run_command(command, input: page)

  write_file("answers.txt", list)
  result = run_command("{command} -a answers.txt", input: page)
  expect read_file("answers.txt") == list
  result
}

fn refusal(exit_code: Int, message: Str) -> CommandResult {
  CommandResult { exit_code, stderr: "langmarks: {message}\n" }
}

test "an article comes from a file or standard input, and goes to either" with scenarios {
  with_tool(() => {
    expect run_command("-m mi -e en in") == CommandResult { stdout: tagged }
    expect run_command("-m mi -e en", input: article) == CommandResult { stdout: tagged }
    expect run_command("--maori mi --english en - --out out", input: article) == CommandResult {}
    expect read_file("out") == tagged
    expect run_command("-m mi -e en in -o in") == CommandResult {}
    expect read_file("in") == tagged
  })
}

test "a doubt is listed on every run, until a speaker settles it" with scenarios {
  with_tool(() => {
    guessed = `<dt><span lang="mi" data-review="">take</span></dt>`
    write_file("in", "<dt>take</dt>")
    expect run_command("-m mi -e en in")
      == CommandResult { stdout: guessed, stderr: "in:1: Māori? [take]\n" }
    for _ in 0..2 {
      expect run_command("-m mi -e en in -o in --review list") == CommandResult {}
      expect read_file("in") == guessed
      expect read_file("list") == "in:1: Māori? [take]\n"
    }

    settled = `<dt><span lang="en">take</span></dt>`
    write_file("in", settled)
    expect run_command("-m mi -e en in -r list") == CommandResult { stdout: settled }
    expect read_file("list") == ""
  })
}

test "the list names the file that has the tags" with scenarios {
  with_tool(() => {
    expect run_command("-m mi -e en -o out", input: "\n<dt>take")
      == CommandResult { stderr: "out:2: Māori? [take]\n" }
  })
}

test "the list never replaces the article, and the article waits for the list" with scenarios {
  with_tool(() => {
    expect run_command("-m mi -e en in -r in") == refusal(2, "in is the article")
    expect run_command("-m mi -e en -r in", input: article) == refusal(2, "in is the article")
    expect run_command("-m mi -e en in -o new -r ./new") == refusal(2, "./new is also the output")
    expect run_command("-m mi -e en in -o in -r x/list")
      == refusal(3, `"x/list": no such file or folder`)
    expect read_file("in") == article
  })
}

test "a new list never replaces one that has answers" with scenarios {
  with_tool(() => {
    for answered in ["in:1: Māori! [take]\n", "in:1: English? [a]\nother:2: Maroi! [take]"] {
      write_file("list", answered)
      for rest in ["", " -o in"] {
        expect run_command("-m mi -e en in -r list{rest}")
          == refusal(2, "list is a list with a speaker's answers, which a new list mustn't replace")
      }

      expect read_file("list") == answered and read_file("in") == article
    }

    write_file("list", "in:1: Māori? Kia ora! [take]\n")
    expect run_command("-m mi -e en in -r list") == CommandResult { stdout: tagged }
    expect read_file("list") == ""
  })
}

test "every sample is learned from" with scenarios {
  with_tool(() => {
    write_file("more", "zzz zzz")
    expect run_command("-m mi -m more -e en", input: "zzz").stdout == `<span lang="mi">zzz</span>`
    expect run_command("-m mi -e en -e more", input: "zzz").stdout == `<span lang="en">zzz</span>`
  })
}

test "a title, code, an address, an attribute and a script are left alone" with scenarios {
  with_tool(() => {
    page = "<title>te reo</title>\n"
      + "<p>Read the story <code>te whare</code> of the old house: https://a.nz/te-reo</p>\n"
      + "<p>Haere mai <a href=\"#\" title=\"the house\">ki te whare</a>.</p>\n"
      + "<script>te <b> the</script>\n"
    expect run_on(page) == CommandResult {
      stdout: spelled_out(
        "<title>te reo</title>\n"
          + "<p>[en Read the story] <code>te whare</code> [en of the old house]: "
          + "https://a.nz/te-reo</p>\n"
          + "<p>[mi Haere mai] <a href=\"#\" title=\"the house\">[mi ki te whare]</a>.</p>\n"
          + "<script>te <b> the</script>\n"
      ),
    }
  })
}

test "a word is known however it's typed, across a tag, and as a possessive" with scenarios {
  with_tool(() => {
    typed = "Te take o te\u{304}nei hui, o t&#275;nei hui, o T&Emacr;NEI hui"
    expect run_on("<p>{typed}.</p>\r\n<p><b>wha</b>re</p>\r\n<p>Read the whare's story.</p>\r\n")
      == CommandResult {
        stdout: spelled_out(
          "<p>[mi {typed}].</p>\r\n<p><b>[mi wha]</b>[mi re]</p>\r\n"
            + "<p>[en Read the] [mi whare's] [en story].</p>\r\n"
        ),
      }
  })
}

test "an editor's language ends where an end tag was left out" with scenarios {
  with_tool(() => {
    page = "<dl><dt lang=\"mi\">the boat<dd>The old house<dt>Haere mai</dl>\n"
      + "<p lang=\"fr\">te whare<ul><li>Kei te pai<li>Read the story</ul></p>\n"
    expect run_on(page) == CommandResult {
      stdout: spelled_out(
        "<dl><dt lang=\"mi\">the boat<dd>[en The old house]<dt>[mi Haere mai]</dl>\n"
          + "<p lang=\"fr\">te whare<ul><li>[mi Kei te pai]<li>[en Read the story]</ul></p>\n"
      ),
    }
  })
}

test "tags that cross are refused with their line, and their column in characters" with scenarios {
  with_tool(() => {
    expect run_on("<p>Haere mai\ntēnei <b><i>whare</b></i></p>\n")
      == refusal(1, "-:2:18: </b> comes while <i> is still open")
  })
}

test "a page whose language is undecided is tagged, and its doubts are listed" with scenarios {
  with_tool(() => {
    expect run_on(`<html lang=""><body><p>They take the boat. He aha te take?</p></body></html>`)
      == CommandResult {
        stdout: `<html lang=""><body><p><span lang="en">They take the boat</span>. `
          + `<span lang="mi">He aha te take</span>?</p></body></html>`,
      }

    start = `<html xmlns="http://www.w3.org/1999/xhtml" lang="" xml:lang=""><body>`
    end = `<p lang="">Haere mai.</p></body></html>`
    expect run_on("{start}<h1>take</h1><p>Read the story.</p>{end}") == CommandResult {
      stdout: start
        + `<h1><span lang="en" xml:lang="en" data-review="">take</span></h1>`
        + `<p><span lang="en" xml:lang="en">Read the story</span>.</p>`
        + end,
      stderr: "-:1: English? [take]\n",
    }
  })
}

test "a third language settles a page, unless its body is undecided" with scenarios {
  with_tool(() => {
    french = `<html lang="fr_FR"><body><p>Read the story. Kei te pai ahau.</p></body></html>`
    expect run_on(french) == CommandResult { stdout: french }

    start = `<html lang="fr"><body lang="en_NZ">`
    end = `<p lang="mul">Haere mai.</p></body></html>`
    expect run_on("{start}<p>Read the story. Kei te pai ahau.</p>{end}") == CommandResult {
      stdout: start
        + `<p><span lang="en">Read the story</span>. `
        + `<span lang="mi">Kei te pai ahau</span>.</p>`
        + end,
    }
  })
}

test "a sample whose language is undecided teaches its words" with scenarios {
  with_tool(() => {
    write_file("mi.html", "<html lang=\"\"><body><p>{short_maori}</p></body></html>")
    write_file("en.md", short_english)
    start = `<html lang="en-NZ"><body lang="MUL">`
    page = "{start}<p>They take the boat. Haere mai ki te whare.</p></body></html>"
    expect run_command("-m mi.html -e en.md", input: page) == CommandResult {
      stdout: start
        + `<p><span lang="en">They take the boat</span>. `
        + `<span lang="mi">Haere mai ki te whare</span>.</p></body></html>`,
    }
  })
}

test "a reference stays whole, though its name has a macron" with scenarios {
  with_tool(() => {
    start = "<?xml version=\"1.0\"?>\n"
      + "<!DOCTYPE html [<!ENTITY Māori \"M&#257;ori\"><!ENTITY ā \"&#257;\">]>\n"
      + "<html xmlns=\"http://www.w3.org/1999/xhtml\"><body>\n"
    end = "</body></html>\n"
    expect run_on("{start}<p>Read the &Māori; story.</p>\n<p>Haere mai ki te &ā; whare.</p>\n{end}")
      == CommandResult {
        stdout: start
          + "<p><span lang=\"en\" xml:lang=\"en\">Read the &Māori; story</span>.</p>\n"
          + "<p><span lang=\"mi\" xml:lang=\"mi\">Haere mai ki te &ā; whare</span>.</p>\n"
          + end,
      }
  })
}

test "a pasted page ends nothing around it, and the outer languages go on after it" with scenarios {
  with_tool(() => {
    settled = `<html><body><p lang="mi">Kia ora <html><body>te whare</body></html> more hope</p>`
      + "</body></html>"
    expect run_on(settled) == CommandResult { stdout: settled }

    start = "<html lang=\"en-NZ\"><body>\n"
      + "<p lang=\"mi\">Kia ora <html><body>the boat</body></html> the old house</p>\n"
      + "<html lang=\"fr\"><body>Bonjour</body></html>\n"
    expect run_on("{start}<p>He aha te take? Read the story.</p>\n</body></html>\n")
      == CommandResult {
        stdout: start
          + `<p><span lang="mi">He aha te take</span>? <span lang="en-NZ">Read the story</span>.</p>`
          + "\n</body></html>\n",
      }
  })
}

test "a pasted page with no end tags stops at the </p> around it" with scenarios {
  with_tool(() => {
    start = `<html lang="en"><body>`
    pasted = `<html lang="fr"><body>Bonjour`
    expect run_on("{start}<p>Haere mai {pasted}</p>\n<p>Read the story.</p></body></html>\n")
      == CommandResult {
        stdout: spelled_out(
          "{start}<p>[mi Haere mai] {pasted}</p>\n<p>[en Read the story].</p></body></html>\n"
        ),
      }
  })
}

test "a joined page takes the last one's place, and may have one pasted in it" with scenarios {
  with_tool(() => {
    start = "<html lang=\"fr\"><body><p>Bonjour</p></body></html>\n<html lang=\"\"><body>"
    pasted = `<html lang="fr"><body>Bonjour</p> te whare</body></html>`
    expect run_on("{start}<p>Haere mai {pasted} the old house</p></body></html>\n")
      == CommandResult {
        stdout: spelled_out(
          "{start}<p>[mi Haere mai] {pasted} [en the old house]</p></body></html>\n"
        ),
      }
  })
}

test "a line that holds a comment isn't empty, and one that's empty parts words" with scenarios {
  with_tool(() => {
    page = "<p>They\n<!-- check -->\ntake.</p>\n<p>Ko te\n  <!-- a -->\n  <?page 2?>\n  take.</p>\n"
      + "<p>Ko te\n<!-- b -->\n\ntake.</p>\n"
    expect run_on(page) == CommandResult {
      stdout: spelled_out(
        "<p>[en They\n<!-- check -->\ntake].</p>\n"
          + "<p>[mi Ko te\n  <!-- a -->\n  <?page 2?>\n  take].</p>\n"
          + "<p>[mi Ko te]\n<!-- b -->\n\n[en? take].</p>\n"
      ),
      stderr: "-:11: English? [take]\n",
    }
  })
}

test "a recording or a figure with no words parts its neighbors as <img> does" with scenarios {
  with_tool(() => {
    for media in [
      `<img src="a.png">`,
      `<audio><source src="a.mp3"></audio>`,
      `<video><source src="a.mp4"><track src="a.vtt"></video>`,
      `<picture><img src="a.png"></picture>`,
      `<svg><g><path d="M0 0"/></g></svg>`,
      "<math><mi>x</mi></math>",
    ] {
      expect run_on("<p>Ko te {media} take.</p>\n") == CommandResult {
        stdout: spelled_out("<p>[mi Ko te] {media} [mi? take].</p>\n"),
        stderr: "-:1: Māori? Ko te [take]\n",
      }
    }

    expect run_on(`<p><audio src="a.mp3">Read the story</audio></p>`) == CommandResult {
      stdout: spelled_out(`<p><audio src="a.mp3">[en Read the story]</audio></p>`),
    }
  })
}

test "a video with words cuts its sentence, and a formula with a prefix doesn't" with scenarios {
  with_tool(() => {
    formula = "<m:math><m:mi>x</m:mi></m:math>"
    video = `<video><source src="a.mp4">`
    expect run_on(
      "<p>Ko te {formula} take.</p>\n<p>Ko te {video}Read the story</video> take.</p>\n"
    )
      == CommandResult {
        stdout: spelled_out(
          "<p>[mi Ko te] {formula} [mi? take].</p>\n"
            + "<p>[mi Ko te] {video}[en Read the story]</video> [en? take].</p>\n"
        ),
        stderr: "-:1: Māori? Ko te [take]\n-:2: English? [take]\n",
      }
  })
}

test "answers settle an article, whether or not it has been tagged" with scenarios {
  with_tool(() => {
    page =
      "<h1>take</h1>\n<p>They take the boat. He aha te take?</p>\n<h2>take</h2>\n<h3>take</h3>\n"
    list =
      "take.html:1: Māori! [take]\ntake.html:3: English! [take]\ntake.html:4: English? [take]\n"
    expected = CommandResult {
      stdout: spelled_out(
        "<h1>[mi take]</h1>\n<p>[en They take the boat]. [mi He aha te take]?</p>\n"
          + "<h2>[en take]</h2>\n<h3>[en? take]</h3>\n"
      ),
      stderr: "take.html:4: English? [take]\n",
    }

    expect run_on(page, "take.html", answered: list) == expected
    expect run_on(run_on(page).stdout, "take.html", answered: list) == expected
    expect run_on(expected.stdout, "take.html", answered: list).stdout == expected.stdout
  })
}

test "answers for standard input settle XHTML in the page's own code" with scenarios {
  with_tool(() => {
    start = `<html xmlns="http://www.w3.org/1999/xhtml" lang="en-NZ"><body>`
    en = `<span lang="en-NZ" xml:lang="en-NZ">`
    page = "{start}\n<p>{en}They</span> "
      + `<span lang="mi" xml:lang="mi" data-review="">take</span> `
      + `<b><span data-review='' xml:lang="mi" lang="mi">me</span> `
      + "{en}home</span></b>.</p>\n<h2>take</h2>\n</body></html>\n"
    list = "\u{feff}-:2: EN! They [take me] home  \r\n\r\n-:3: maori! [take]\r\n"
    expect run_on(page, answered: list) == CommandResult {
      stdout: "{start}\n<p>{en}They</span> {en}take</span> <b>{en}me</span> {en}home</span></b>.</p>\n"
        + `<h2><span lang="mi" xml:lang="mi">take</span></h2>`
        + "\n</body></html>\n",
    }
  })
}

test "an answer may give each word its own language" with scenarios {
  with_tool(() => {
    page = "<p>[mi Kua] [en? rite. I] [en hope so].</p>\n<p>[en? He <b>rite, a</b> mate]</p>\n"
    list = "take.html:1: Māori English! Kua [rite. I] hope so\n"
      + "take.html:2: mi mi en en! [He rite, a mate]\n"
    expect run_on(spelled_out(page), "take.html", answered: list) == CommandResult {
      stdout: spelled_out(
        "<p>[mi Kua] [mi rite]. [en I] [en hope so].</p>\n"
          + "<p>[mi He] <b>[mi rite], [en a]</b> [en mate]</p>\n"
      ),
    }
  })
}

test "a guess that's split leaves a plain span only if its tag was wrapped" with scenarios {
  with_tool(() => {
    page = "<p><span lang=\"en\"\n  data-review=\"\">rite. I]</p>\n<p>[en? rite. I]</p>\n"
    list = "take.html:2: Māori English! [rite. I]\ntake.html:3: Māori English! [rite. I]\n"
    expect run_on(spelled_out(page), "take.html", answered: list) == CommandResult {
      stdout: spelled_out("<p><span\n>[mi rite]. [en I]]</p>\n<p>[mi rite]. [en I]</p>\n"),
    }
  })
}

test "lines that look alike go in order, and another article's are passed over" with scenarios {
  with_tool(() => {
    list = "other.html:1: Māori! [take]\ntake.html:1: English? [take]\n"
      + "take.html:1: Māori! [take]\ntake.html:1: English! [take]\n"
    expect run_on(
      "<table><tr><td>take</td><td>take</td><td>take</td></tr></table>\n",
      "take.html",
      answered: list,
    )
      == CommandResult {
        stdout: spelled_out(
          "<table><tr><td>[en? take]</td><td>[mi take]</td><td>[en take]</td></tr></table>\n"
        ),
        stderr: "take.html:1: English? [take]\n",
      }
  })
}

test "a list can be answered over two rounds, though a guess's tag was wrapped" with scenarios {
  with_tool(() => {
    page = "<h1><span lang=\"mi\"\n  data-review=\"\">take</span></h1>\n<p>Haere mai</p>\n"
      + "<h2>take</h2>\n<h3>take</h3>\n"
    list =
      "take.html:2: Māori! [take]\ntake.html:4: English? [take]\ntake.html:5: English? [take]\n"
    in_place = "take.html -o take.html"
    expect run_on(page, in_place, answered: list)
      == CommandResult { stderr: "take.html:4: English? [take]\ntake.html:5: English? [take]\n" }

    saved = read_file("take.html") else panic("it was saved")
    expect run_on(saved, in_place, answered: list.replace("4: English?", "4: English!"))
      == CommandResult {
        stderr: "answers.txt:1: unused answer: it fits no doubt\ntake.html:5: English? [take]\n",
      }

    expect read_file("take.html") == spelled_out(
      "<h1><span lang=\"mi\"\n>take]</h1>\n<p>[mi Haere mai]</p>\n"
        + "<h2>[en take]</h2>\n<h3>[en? take]</h3>\n"
    )
  })
}

test "each unused answer is reported, even with --review, and the others apply" with scenarios {
  with_tool(() => {
    kept = "<p><i lang=\"en\" data-review=\"\">take</i></p>\n<p>[en? take me]</p>\n"
    page = "<h1>take</h1>\n<p>take</p><p>take</p>\n{kept}<h2>take</h2>\n<h3>take</h3>\n"
    list = "take.html:1: Māori! [take]\ntake.html:2: Māori! [take]\ntake.html:3: Māori! [take]\n"
      + "take.html:4: mi mi en! [take me]\ntake.html:5: Māori! te [take]\n"
      + "take.html:7: Māori! [take]\n"
    expect run_on(spelled_out(page), "take.html -r list", answered: list) == CommandResult {
      stdout: spelled_out(
        "<h1>[mi take]</h1>\n<p>[en? take]</p><p>[en? take]</p>\n{kept}"
          + "<h2>[en? take]</h2>\n<h3>[en? take]</h3>\n"
      ),
      stderr: "answers.txt:2: unused answer: it fits no doubt, since its line number and excerpt "
        + "belong to 1 line but 2 doubts\n"
        + "answers.txt:3: unused answer: its run is doubtful through an editor's own markup\n"
        + "answers.txt:4: unused answer: it has 3 languages for 2 words\n"
        + "answers.txt:5: unused answer: it fits no doubt\n"
        + "answers.txt:6: unused answer: it fits no doubt\n",
    }

    expect read_file("list")?.lines().size == 6
  })
}

test "a line may name the article or the output, and it's said if none does" with scenarios {
  with_tool(() => {
    list = "take.html:1: mi! [take]\nout:2: en! [take]\n"
    expect run_on("<p>take\n<p>take", "take.html -o out", answered: list) == CommandResult {}
    expect read_file("out") == spelled_out("<p>[mi take]\n<p>[en take]")

    expect run_on("<p>take", "./take.html -r list", answered: list) == CommandResult {
      stdout: spelled_out("<p>[en? take]"),
      stderr: "answers.txt: no line names ./take.html, so none of its doubts was answered\n",
    }

    expect run_on("<p>take", "take.html -r list", answered: "take.html:1: English? [take]").stderr
      == ""
    expect run_on(article, "take.html", answered: "") == CommandResult { stdout: tagged }
  })
}

test "answers that can't be read are refused, and nothing is written" with scenarios {
  with_tool(() => {
    list = "take.html:1: Māori! [take]\ntake.html:2: Maroi! [take]\n"
    for rest in ["take.html", "take.html -o out -r list"] {
      expect run_on("<h1>take</h1>\n<h2>take</h2>\n", rest, answered: list)
        == refusal(1, "answers.txt:2: expected Māori, Maori, mi, English or en before the !")
    }

    expect run_command("-m mi -e en in --answers out -o out -r list")
      == refusal(2, `the answers can't be read: "out": no such file or folder`)
    expect read_file("out") is none and read_file("list") is none
  })
}

test "the answers file is never written, even if it has no answer yet" with scenarios {
  with_tool(() => {
    list = "take.html:1: English? [take]\n"
    for rest in ["-o ./answers.txt -r new", "-r ./answers.txt -o new"] {
      expect run_on("<h1>take</h1>", "take.html {rest}", answered: list)
        == refusal(2, "./answers.txt is the answers file")
    }

    expect read_file("new") is none
  })
}

test "answers that were given as --review by mistake can still be used" with scenarios {
  with_tool(() => {
    write_file("in", "<h1>take</h1>\n")
    write_file("list", "in:1: Māori! [take]\n")
    expect run_command("-m mi -e en in -r list").exit_code == 2
    expect run_command("-m mi -e en in -a list")
      == CommandResult { stdout: spelled_out("<h1>[mi take]</h1>\n") }
  })
}

// A sample in which "hope", "mate", "ate" and "more" are English. No Māori one has them.
const hopeful = "{short_english} We hope the old mate ate more."

test "a headword that's set off is sure Māori, and elsewhere it's labeled as usual" with scenarios {
  with_tool(() => {
    page = "<h1>hope</h1>\n<p><b>hope</b> (noun) the waist. We hope the boat is old.</p>\n"
    expect run_on(page, "--headword hope", english: hopeful) == CommandResult {
      stdout: spelled_out(
        "<h1>[mi hope]</h1>\n"
          + "<p><b>[mi hope]</b> ([en? noun]) [en the waist. We hope the boat is old].</p>\n"
      ),
      stderr: "-:2: English? hope ([noun]) the waist. We hope the …\n",
    }

    story = "<h1>take</h1>\n<p>Read the story of <i>take</i> to the old mate.</p>\n<p>take</p>\n"
    expect run_on(story, "-w take", english: hopeful) == CommandResult {
      stdout: spelled_out(
        "<h1>[mi take]</h1>\n"
          + "<p>[en Read the story of] <i>[mi take]</i> [en to the old mate].</p>\n"
          + "<p>[mi? take]</p>\n"
      ),
      stderr: "-:3: Māori? [take]\n",
    }
  })
}

test "a headword is set off whatever its case, punctuation, numbers and inner tags" with scenarios {
  with_tool(() => {
    page = "<h2><a href=\"#\">Hope</a> (2)</h2>\n<dl><dt>HOPE<sup>3</sup></dt><dd>hope</dd></dl>\n"
      + "<p><strong>ho<u>pe</u>!</strong> <dfn>hope</dfn>, <em>“hope”</em></p>\n"
    expect run_on(page, "-w Hope", english: hopeful) == CommandResult {
      stdout: spelled_out(
        "<h2><a href=\"#\">[mi Hope]</a> (2)</h2>\n"
          + "<dl><dt>[mi HOPE]<sup>3</sup></dt><dd>[en hope]</dd></dl>\n"
          + "<p><strong>[mi ho]<u>[mi pe]</u>!</strong> <dfn>[mi hope]</dfn>, "
          + "<em>“[mi hope]”</em></p>\n"
      ),
    }
  })
}

test "a headword that's never set off changes nothing" with scenarios {
  with_tool(() => {
    page = "<h2>Our hope</h2>\n<p>We <b>hope</b>ful, we <u>hope</u>, we <i>hope the</i> boat.</p>\n"
      + "<h3>mate</h3>\n"
    expect run_on(page, "-w hope -w māte -w pure", english: hopeful) == CommandResult {
      stdout: spelled_out(
        "<h2>[en Our hope]</h2>\n"
          + "<p>[en We <b>hope</b>ful, we <u>hope</u>, we <i>hope the</i> boat].</p>\n"
          + "<h3>[en mate]</h3>\n"
      ),
    }
  })
}

test "there may be several headwords, of several words, in XHTML" with scenarios {
  with_tool(() => {
    start = `<html xmlns="http://www.w3.org/1999/xhtml" lang="en-NZ"><body>`
    en = `<span lang="en-NZ" xml:lang="en-NZ">`
    mi = `<span lang="mi" xml:lang="mi">`
    page = "{start}\n<h1>mate ate</h1>\n<h2>ate mate</h2>\n"
      + "<p>The old <i>mate</i> ate. Read <i>more</i>.</p>\n</body></html>\n"
    expect run_on(page, "-w 'mate ate' -w more", english: hopeful) == CommandResult {
      stdout: "{start}\n<h1>{mi}mate ate</span></h1>\n<h2>{en}ate mate</span></h2>\n"
        + "<p>{en}The old <i>mate</i> ate. Read</span> <i>{mi}more</span></i>.</p>\n"
        + "</body></html>\n",
    }
  })
}

test "a headword shares a span with sure Māori beside it" with scenarios {
  with_tool(() => {
    expect run_on("<p>He aha te take? Ko te <i>hope</i> tēnei.</p>\n", "-w hope", english: hopeful)
      == CommandResult {
        stdout: spelled_out("<p>[mi He aha te take? Ko te <i>hope</i> tēnei].</p>\n"),
      }
  })
}

test "answers fit the doubts that a headword leaves" with scenarios {
  with_tool(() => {
    list = "-:1: Māori! [take]\n-:2: English! [take]\n"
    expect run_on("<h1>take</h1>\n<p>take</p>\n", "-w take", answered: list, english: hopeful)
      == CommandResult {
        stdout: spelled_out("<h1>[mi take]</h1>\n<p>[en take]</p>\n"),
        stderr: "answers.txt:1: unused answer: it fits no doubt\n",
      }
  })
}

test "a headword with no word is refused, and nothing is written" with scenarios {
  with_tool(() => {
    for rest in ["", " in -o in -r list"] {
      for text in ["(2)", "", " "] {
        expect run_on("<h1>hope</h1>\n", "-w hope -w '{text}'{rest}", english: hopeful)
          == refusal(2, "the headword \"{text}\" has no word")
      }
    }

    expect read_file("in") == article and read_file("list") is none
  })
}

test "text that can't be used is refused, and nothing is written" with scenarios {
  with_tool(() => {
    write_file("crossed", "<p>\nā <b><i>x</b></i>")
    write_file("latin1", [0x4d, 0xe4])
    write_file("utf16", [0x4d, 0])
    write_file("empty", "")
    crossed = refusal(1, "crossed:2:10: </b> comes while <i> is still open")
    expect run_command("-m mi -e en crossed -o in") == crossed
    expect run_command("-m crossed -e en in -o in") == crossed
    expect run_command("-m mi -e en latin1 -o in") == refusal(1, "latin1: this isn't UTF-8 text")
    expect run_command("-m mi -e en utf16 -o in") == refusal(1, "utf16: this isn't UTF-8 text")
    expect run_command("-m empty -e en in -o in") == refusal(1, "the samples have no Māori words")
    expect read_file("in") == article
  })
}

test "with --out, an empty standard input is refused, and no file is made or changed"
    with scenarios {
  with_tool(() => {
    write_file("kept.html", tagged)
    write_file("list", "an old list")
    for operand in ["", " -"] {
      for out in ["kept.html", "new.html"] {
        for list in ["", " -r list", " -r new-list"] {
          expect run_command("-m mi -e en -o {out}{list}{operand}", input: "")
            == refusal(1, "standard input is empty, so nothing was saved to {out}")
        }
      }
    }

    expect read_file("list") == "an old list"
    expect read_file("new.html") is none and read_file("new-list") is none
    expect run_command("-m mi -e en kept.html") == CommandResult { stdout: tagged }
  })
}

test "an empty article never replaces an --out file that has bytes" with scenarios {
  with_tool(() => {
    write_file("nothing.html", "")
    write_file("kept.html", tagged)
    write_file("list", "an old list")
    for list in ["", " -r list", " -r new-list"] {
      expect run_command("-m mi -e en nothing.html -o kept.html{list}")
        == refusal(1, "nothing.html is empty, so nothing was saved to kept.html")
    }

    expect read_file("list") == "an old list" and read_file("new-list") is none
    expect run_command("-m mi -e en kept.html") == CommandResult { stdout: tagged }
  })
}

test "an empty file, a blank input, or an empty input without --out is accepted" with scenarios {
  with_tool(() => {
    write_file("empty", "")
    expect run_command("-m mi -e en empty -o out") == CommandResult {}
    expect read_file("out") == ""
    expect run_command("-m mi -e en empty -o out") == CommandResult {}
    expect run_command("-m mi -e en empty -o empty") == CommandResult {}
    expect run_command("-m mi -e en -o out", input: "\n") == CommandResult {}
    expect read_file("out") == "\n"
    expect run_command("-m mi -e en -r list", input: "") == CommandResult {}
    expect read_file("list") == ""
  })
}

const markdown = "Read [the story](stories/te-reo.html).\n"

test "an article with a Markdown name is refused, and no file is made or changed" with scenarios {
  with_tool(() => {
    write_file("list", "an old list")
    for name in ["notes.md", "notes.MD", "notes.markdown", "kōrero.html.MarkDown", ".md"] {
      write_file(name, markdown)
      for rest in ["", " -o {name} -r list", " -o new -r new-list"] {
        expect run_command("-m mi -e en {name}{rest}") == refusal(
          1,
          "{name}: Markdown can't be tagged, since spans would break its links and code",
        )
      }

      expect read_file(name) == markdown
    }

    expect read_file("list") == "an old list"
    expect read_file("new") is none and read_file("new-list") is none
    expect run_command("-m mi -e en missing.md").exit_code == 1
  })
}

test "only the ending of the article's own name makes it Markdown" with scenarios {
  with_tool(() => {
    for name in ["notes.md.html", "md", "notes.cmd", "notes.mdx", "markdown"] {
      write_file(name, article)
      expect run_command("-m mi -e en {name}") == CommandResult { stdout: tagged }
    }

    write_file("mi.markdown", maori_sample)
    expect run_command("-m mi.markdown -e en in -o out.md -r list.md") == CommandResult {}
    expect read_file("out.md") == tagged
    expect run_command("-m mi -e en", input: markdown).exit_code == 0
  })
}

test "a wrong command line or a missing file is reported" with scenarios {
  with_tool(() => {
    expect run_command("-m mi -e en x") == refusal(2, `"x": no such file or folder`)
    expect run_command("-m mi in").exit_code == 2
    expect run_command("-m mi -e en in -o x/out") == refusal(3, `"x/out": no such file or folder`)
    expect run_command("--help").stdout.contains("usage")
  })
}

test "a sample is never overwritten" with scenarios {
  with_tool(() => {
    expect run_command("-m mi -e en in -o ./en") == refusal(2, "./en is one of the samples")
    expect run_command("-m mi -e en in -r en") == refusal(2, "en is one of the samples")
    expect read_file("en") == english_sample
  })
}

test "whatever fails, an article that's tagged in place is the old one or the new" with scenarios {
  with_tool(() => check_all_or_nothing("-m mi -e en in -o in"))
}

test "whatever fails, an article that's settled in place is the old one or the new" with scenarios {
  with_tool(() => {
    write_file("in", spelled_out("[en? take me]"))
    write_file("list", "in:1: mi en! [take me]")
    check_all_or_nothing("-m mi -e en in -o in -a list")
  })
}

test "two runs on one article act as if one ran after the other" with scenarios {
  with_tool(() => check_concurrent("-m mi -e en in -o in", "-m mi -e en in -o in"))
}

test "a reader that goes away ends the tool with 141" with scenarios {
  with_tool(() => {
    process = start_command("-m mi -e en in")
    process.close_output()
    expect process.wait_for_exit(1m) == 141
  })
}
