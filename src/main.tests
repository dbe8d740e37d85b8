// These tests run the real main on a simulated machine. They try how an article comes in and goes
// out, and those in command/ use the same helpers to try each feature.
import server/scenarios { CommandResult, read_file, run_command, start_command, write_file }
import ./helpers { english_sample, maori_sample }

pub const article = "<p>He aha te take?</p>\n"
pub const tagged = `<p><span lang="mi">He aha te take</span>?</p>` + "\n"

pub fn with_tool(scene: fn()) {
  files: List<(Str, [u8])> = [("mi", maori_sample), ("en", english_sample), ("in", article)]
  scenarios.run(main, autostart: false, files: files, scene)
}

pub const short_maori = "He aha te take o tēnei hui? Ko te take nui, ko te reo. Kei te pai ahau. "
  + "Haere mai ki te whare."

pub const short_english =
  "They take the boat to the island. Read the story of the old house. We take our time."

// Runs the command with short samples. The page is both standard input and take.html, so `options`
// choose which is read. Any answers are given as answers.txt, which mustn't change.
pub fn run_on(
  page: Str,
  options: Str = "",
  answered: Str? = none,
  english: Str = short_english,
) -> CommandResult {
  write_file("mi.txt", short_maori)
  write_file("en.txt", english)
  write_file("take.html", page)
  command = "-m mi.txt -e en.txt {options}"
  list = answered else return run_command(command, input: page)

  write_file("answers.txt", list)
  result = run_command("{command} -a answers.txt", input: page)
  expect read_file("answers.txt") == list
  result
}

pub fn refusal(exit_code: Int, message: Str) -> CommandResult {
  CommandResult { exit_code, stderr: "langmarks: {message}\n" }
}

test "an article comes from a file or standard input, and goes to either" with scenarios {
  with_tool(() => {
    expect run_command("-m mi -e en in") == CommandResult { stdout: tagged }
    expect run_command("-m mi -e en", input: article) == CommandResult { stdout: tagged }
    expect run_command("--maori mi --english en - --out out", input: article) == CommandResult {}
    expect read_file("out") == tagged
    expect run_command("-m mi -e en in -o in") == CommandResult {}
    expect read_file("in") == tagged
  })
}

test "tags that cross are refused with their line, and their column in characters" with scenarios {
  with_tool(() => {
    expect run_on("<p>Haere mai\ntēnei <b><i>whare</b></i></p>\n")
      == refusal(1, "-:2:18: </b> comes while <i> is still open")
  })
}

test "text that can't be used is refused, and nothing is written" with scenarios {
  with_tool(() => {
    write_file("crossed", "<p>\nā <b><i>x</b></i>")
    write_file("latin1", [0x4d, 0xe4])
    write_file("utf16", [0x4d, 0])
    write_file("empty", "")
    crossed = refusal(1, "crossed:2:10: </b> comes while <i> is still open")
    expect run_command("-m mi -e en crossed -o in") == crossed
    expect run_command("-m crossed -e en in -o in") == crossed
    expect run_command("-m mi -e en latin1 -o in") == refusal(1, "latin1: this isn't UTF-8 text")
    expect run_command("-m mi -e en utf16 -o in") == refusal(1, "utf16: this isn't UTF-8 text")
    expect run_command("-m empty -e en in -o in") == refusal(1, "the samples have no Māori words")
    expect read_file("in") == article
  })
}

const markdown = "Read [the story](stories/te-reo.html).\n"

test "an article with a Markdown name is refused, and no file is made or changed" with scenarios {
  with_tool(() => {
    write_file("list", "an old list")
    for name in ["notes.md", "notes.MD", "notes.markdown", "kōrero.html.MarkDown", ".md"] {
      write_file(name, markdown)
      for rest in ["", " -o {name} -r list", " -o new -r new-list"] {
        expect run_command("-m mi -e en {name}{rest}") == refusal(
          1,
          "{name}: Markdown can't be tagged, since spans would break its links and code",
        )
      }

      expect read_file(name) == markdown
    }

    expect read_file("list") == "an old list"
    expect read_file("new") is none and read_file("new-list") is none
    expect run_command("-m mi -e en missing.md").exit_code == 1
  })
}

test "only the ending of the article's own name makes it Markdown" with scenarios {
  with_tool(() => {
    for name in ["notes.md.html", "md", "notes.cmd", "notes.mdx", "markdown"] {
      write_file(name, article)
      expect run_command("-m mi -e en {name}") == CommandResult { stdout: tagged }
    }

    write_file("mi.markdown", maori_sample)
    expect run_command("-m mi.markdown -e en in -o out.md -r list.md") == CommandResult {}
    expect read_file("out.md") == tagged
    expect run_command("-m mi -e en", input: markdown).exit_code == 0
  })
}

test "a wrong command line or a missing file is reported" with scenarios {
  with_tool(() => {
    expect run_command("-m mi -e en x") == refusal(2, `"x": no such file or folder`)
    expect run_command("-m mi in").exit_code == 2
    expect run_command("-m mi -e en in -o x/out") == refusal(3, `"x/out": no such file or folder`)
    expect run_command("--help").stdout.contains("usage")
  })
}

test "a reader that goes away ends the tool with 141" with scenarios {
  with_tool(() => {
    process = start_command("-m mi -e en in")
    process.close_output()
    expect process.wait_for_exit(1m) == 141
  })
}
