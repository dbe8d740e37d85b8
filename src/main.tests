// These tests run the real main on a simulated machine.
import server/scenarios {
  CommandResult, check_all_or_nothing, check_concurrent, read_file, run_command, start_command,
  write_file,
}
import ./helpers { english_sample, maori_sample }

const article = "<p>He aha te take?</p>\n"
const tagged = `<p><span lang="mi">He aha te take</span>?</p>` + "\n"

fn with_tool(scene: fn()) {
  files: List<(Str, [u8])> = [("mi", maori_sample), ("en", english_sample), ("in", article)]
  scenarios.run(main, autostart: false, files: files, scene)
}

fn refusal(exit_code: Int, message: Str) -> CommandResult {
  CommandResult { exit_code, stderr: "langmarks: {message}\n" }
}

test "an article comes from a file or standard input, and goes to either" with scenarios {
  with_tool(() => {
    expect run_command("-m mi -e en in") == CommandResult { stdout: tagged }
    expect run_command("-m mi -e en", input: article) == CommandResult { stdout: tagged }
    expect run_command("--maori mi --english en - --out out", input: article) == CommandResult {}
    expect read_file("out") == tagged
    expect run_command("-m mi -e en in -o in") == CommandResult {}
    expect read_file("in") == tagged
  })
}

test "a doubt is listed on every run, until a speaker settles it" with scenarios {
  with_tool(() => {
    guessed = `<dt><span lang="mi" data-review="">take</span></dt>`
    write_file("in", "<dt>take</dt>")
    expect run_command("-m mi -e en in")
      == CommandResult { stdout: guessed, stderr: "in:1: Māori? [take]\n" }
    for _ in 0..2 {
      expect run_command("-m mi -e en in -o in --review list") == CommandResult {}
      expect read_file("in") == guessed
      expect read_file("list") == "in:1: Māori? [take]\n"
    }

    settled = `<dt><span lang="en">take</span></dt>`
    write_file("in", settled)
    expect run_command("-m mi -e en in -r list") == CommandResult { stdout: settled }
    expect read_file("list") == ""
  })
}

test "the list names the file that has the tags" with scenarios {
  with_tool(() => {
    expect run_command("-m mi -e en -o out", input: "\n<dt>take")
      == CommandResult { stderr: "out:2: Māori? [take]\n" }
  })
}

test "the list never replaces the article, and the article waits for the list" with scenarios {
  with_tool(() => {
    expect run_command("-m mi -e en in -r in") == refusal(2, "in is the article")
    expect run_command("-m mi -e en -r in", input: article) == refusal(2, "in is the article")
    expect run_command("-m mi -e en in -o new -r ./new") == refusal(2, "./new is also the output")
    expect run_command("-m mi -e en in -o in -r x/list")
      == refusal(3, `"x/list": no such file or folder`)
    expect read_file("in") == article
  })
}

test "a new list never replaces one that has answers" with scenarios {
  with_tool(() => {
    for answered in ["in:1: Māori! [take]\n", "in:1: English? [a]\nother:2: Maroi! [take]"] {
      write_file("list", answered)
      for rest in ["", " -o in"] {
        expect run_command("-m mi -e en in -r list{rest}")
          == refusal(2, "list is a list with a speaker's answers, which a new list mustn't replace")
      }

      expect read_file("list") == answered and read_file("in") == article
    }

    write_file("list", "in:1: Māori? Kia ora! [take]\n")
    expect run_command("-m mi -e en in -r list") == CommandResult { stdout: tagged }
    expect read_file("list") == ""
  })
}

test "every sample is learned from" with scenarios {
  with_tool(() => {
    write_file("more", "zzz zzz")
    expect run_command("-m mi -m more -e en", input: "zzz").stdout == `<span lang="mi">zzz</span>`
    expect run_command("-m mi -e en -e more", input: "zzz").stdout == `<span lang="en">zzz</span>`
  })
}

const short_maori = "He aha te take o tēnei hui? Ko te take nui, ko te reo. Kei te pai ahau. "
  + "Haere mai ki te whare."

const short_english =
  "They take the boat to the island. Read the story of the old house. " + "We take our time."

// Tags a page with the short samples.
fn run_on(page: Str) -> CommandResult {
  write_file("mi.txt", short_maori)
  write_file("en.txt", short_english)
  run_command("-m mi.txt -e en.txt", input: page)
}

test "a page whose language is undecided is tagged, and its doubts are listed" with scenarios {
  with_tool(() => {
    expect run_on(`<html lang=""><body><p>They take the boat. He aha te take?</p></body></html>`)
      == CommandResult {
        stdout: `<html lang=""><body><p><span lang="en">They take the boat</span>. `
          + `<span lang="mi">He aha te take</span>?</p></body></html>`,
      }

    start = `<html xmlns="http://www.w3.org/1999/xhtml" lang="" xml:lang=""><body>`
    end = `<p lang="">Haere mai.</p></body></html>`
    expect run_on("{start}<h1>take</h1><p>Read the story.</p>{end}") == CommandResult {
      stdout: start
        + `<h1><span lang="en" xml:lang="en" data-review="">take</span></h1>`
        + `<p><span lang="en" xml:lang="en">Read the story</span>.</p>`
        + end,
      stderr: "-:1: English? [take]\n",
    }
  })
}

test "a third language settles a page, unless its body is undecided" with scenarios {
  with_tool(() => {
    french = `<html lang="fr_FR"><body><p>Read the story. Kei te pai ahau.</p></body></html>`
    expect run_on(french) == CommandResult { stdout: french }

    start = `<html lang="fr"><body lang="en_NZ">`
    end = `<p lang="mul">Haere mai.</p></body></html>`
    expect run_on("{start}<p>Read the story. Kei te pai ahau.</p>{end}") == CommandResult {
      stdout: start
        + `<p><span lang="en">Read the story</span>. `
        + `<span lang="mi">Kei te pai ahau</span>.</p>`
        + end,
    }
  })
}

test "a sample whose language is undecided teaches its words" with scenarios {
  with_tool(() => {
    write_file("mi.html", "<html lang=\"\"><body><p>{short_maori}</p></body></html>")
    write_file("en.md", short_english)
    start = `<html lang="en-NZ"><body lang="MUL">`
    page = "{start}<p>They take the boat. Haere mai ki te whare.</p></body></html>"
    expect run_command("-m mi.html -e en.md", input: page) == CommandResult {
      stdout: start
        + `<p><span lang="en">They take the boat</span>. `
        + `<span lang="mi">Haere mai ki te whare</span>.</p></body></html>`,
    }
  })
}

test "text that can't be used is refused, and nothing is written" with scenarios {
  with_tool(() => {
    write_file("crossed", "<p>\nā <b><i>x</b></i>")
    write_file("latin1", [0x4d, 0xe4])
    write_file("utf16", [0x4d, 0])
    write_file("empty", "")
    crossed = refusal(1, "crossed:2:10: </b> comes while <i> is still open")
    expect run_command("-m mi -e en crossed -o in") == crossed
    expect run_command("-m crossed -e en in -o in") == crossed
    expect run_command("-m mi -e en latin1 -o in") == refusal(1, "latin1: this isn't UTF-8 text")
    expect run_command("-m mi -e en utf16 -o in") == refusal(1, "utf16: this isn't UTF-8 text")
    expect run_command("-m empty -e en in -o in") == refusal(1, "the samples have no Māori words")
    expect read_file("in") == article
  })
}

test "with --out, an empty standard input is refused, and no file is made or changed"
    with scenarios {
  with_tool(() => {
    write_file("kept.html", tagged)
    write_file("list", "an old list")
    for operand in ["", " -"] {
      for out in ["kept.html", "new.html"] {
        for list in ["", " -r list", " -r new-list"] {
          expect run_command("-m mi -e en -o {out}{list}{operand}", input: "")
            == refusal(1, "standard input is empty, so nothing was saved to {out}")
        }
      }
    }

    expect read_file("list") == "an old list"
    expect read_file("new.html") is none and read_file("new-list") is none
    expect run_command("-m mi -e en kept.html") == CommandResult { stdout: tagged }
  })
}

test "an empty file, a blank input, or an empty input without --out is accepted" with scenarios {
  with_tool(() => {
    write_file("empty", "")
    expect run_command("-m mi -e en empty -o out") == CommandResult {}
    expect read_file("out") == ""
    expect run_command("-m mi -e en -o out", input: "\n") == CommandResult {}
    expect read_file("out") == "\n"
    expect run_command("-m mi -e en -r list", input: "") == CommandResult {}
    expect read_file("list") == ""
  })
}

const markdown = "Read [the story](stories/te-reo.html).\n"

test "an article with a Markdown name is refused, and no file is made or changed" with scenarios {
  with_tool(() => {
    write_file("list", "an old list")
    for name in ["notes.md", "notes.MD", "notes.markdown", "kōrero.html.MarkDown", ".md"] {
      write_file(name, markdown)
      for rest in ["", " -o {name} -r list", " -o new -r new-list"] {
        expect run_command("-m mi -e en {name}{rest}") == refusal(
          1,
          "{name}: Markdown can't be tagged, since spans would break its links and code",
        )
      }

      expect read_file(name) == markdown
    }

    expect read_file("list") == "an old list"
    expect read_file("new") is none and read_file("new-list") is none
    expect run_command("-m mi -e en missing.md").exit_code == 1
  })
}

test "only the ending of the article's own name makes it Markdown" with scenarios {
  with_tool(() => {
    for name in ["notes.md.html", "md", "notes.cmd", "notes.mdx", "markdown"] {
      write_file(name, article)
      expect run_command("-m mi -e en {name}") == CommandResult { stdout: tagged }
    }

    write_file("mi.markdown", maori_sample)
    expect run_command("-m mi.markdown -e en in -o out.md -r list.md") == CommandResult {}
    expect read_file("out.md") == tagged
    expect run_command("-m mi -e en", input: markdown).exit_code == 0
  })
}

test "a wrong command line or a missing file is reported" with scenarios {
  with_tool(() => {
    expect run_command("-m mi -e en x") == refusal(2, `"x": no such file or folder`)
    expect run_command("-m mi in").exit_code == 2
    expect run_command("-m mi -e en in -o x/out") == refusal(3, `"x/out": no such file or folder`)
    expect run_command("--help").stdout.contains("usage")
  })
}

test "a sample is never overwritten" with scenarios {
  with_tool(() => {
    expect run_command("-m mi -e en in -o ./en") == refusal(2, "./en is one of the samples")
    expect run_command("-m mi -e en in -r en") == refusal(2, "en is one of the samples")
    expect read_file("en") == english_sample
  })
}

test "whatever fails, an article that's tagged in place is the old one or the new" with scenarios {
  with_tool(() => check_all_or_nothing("-m mi -e en in -o in"))
}

test "two runs on one article act as if one ran after the other" with scenarios {
  with_tool(() => check_concurrent("-m mi -e en in -o in", "-m mi -e en in -o in"))
}

test "a reader that goes away ends the tool with 141" with scenarios {
  with_tool(() => {
    process = start_command("-m mi -e en in")
    process.close_output()
    expect process.wait_for_exit(1m) == 141
  })
}
