// The files that a run mustn't replace, or leave half written.
import server/scenarios {
  CommandResult, check_all_or_nothing, check_concurrent, read_file, run_command, write_file,
}
import ../helpers { english_sample, spelled_out }
import ../main { article, refusal, run_on, tagged, with_tool }

test "a sample is never overwritten" with scenarios {
  with_tool(() => {
    expect run_command("-m mi -e en in -o ./en") == refusal(2, "./en is one of the samples")
    expect run_command("-m mi -e en in -r en") == refusal(2, "en is one of the samples")
    expect read_file("en") == english_sample
  })
}

test "the answers file is never written, even if it has no answer yet" with scenarios {
  with_tool(() => {
    list = "take.html:1: English? [take]\n"
    for rest in ["-o ./answers.txt -r new", "-r ./answers.txt -o new"] {
      expect run_on("<h1>take</h1>", "take.html {rest}", answered: list)
        == refusal(2, "./answers.txt is the answers file")
    }

    expect read_file("new") is none
  })
}

test "the list never replaces the article, and the article waits for the list" with scenarios {
  with_tool(() => {
    expect run_command("-m mi -e en in -r in") == refusal(2, "in is the article")
    expect run_command("-m mi -e en -r in", input: article) == refusal(2, "in is the article")
    expect run_command("-m mi -e en in -o new -r ./new") == refusal(2, "./new is also the output")
    expect run_command("-m mi -e en in -o in -r x/list")
      == refusal(3, `"x/list": no such file or folder`)
    expect read_file("in") == article
  })
}

test "a new list never replaces one that has answers" with scenarios {
  with_tool(() => {
    for answered in ["in:1: Māori! [take]\n", "in:1: English? [a]\nother:2: Maroi! [take]"] {
      write_file("list", answered)
      for rest in ["", " -o in"] {
        expect run_command("-m mi -e en in -r list{rest}")
          == refusal(2, "list is a list with a speaker's answers, which a new list mustn't replace")
      }

      expect read_file("list") == answered and read_file("in") == article
    }

    write_file("list", "in:1: Māori? Kia ora! [take]\n")
    expect run_command("-m mi -e en in -r list") == CommandResult { stdout: tagged }
    expect read_file("list") == ""
  })
}

test "answers that were given as --review by mistake can still be used" with scenarios {
  with_tool(() => {
    write_file("in", "<h1>take</h1>\n")
    write_file("list", "in:1: Māori! [take]\n")
    expect run_command("-m mi -e en in -r list").exit_code == 2
    expect run_command("-m mi -e en in -a list")
      == CommandResult { stdout: spelled_out("<h1>[mi take]</h1>\n") }
  })
}

test "with --out, an empty standard input is refused, and no file is made or changed"
    with scenarios {
  with_tool(() => {
    write_file("kept.html", tagged)
    write_file("list", "an old list")
    for operand in ["", " -"] {
      for out in ["kept.html", "new.html"] {
        for list in ["", " -r list", " -r new-list"] {
          expect run_command("-m mi -e en -o {out}{list}{operand}", input: "")
            == refusal(1, "standard input is empty, so nothing was saved to {out}")
        }
      }
    }

    expect read_file("list") == "an old list"
    expect read_file("new.html") is none and read_file("new-list") is none
    expect run_command("-m mi -e en kept.html") == CommandResult { stdout: tagged }
  })
}

test "an empty article never replaces an --out file that has bytes" with scenarios {
  with_tool(() => {
    write_file("nothing.html", "")
    write_file("kept.html", tagged)
    write_file("list", "an old list")
    for list in ["", " -r list", " -r new-list"] {
      expect run_command("-m mi -e en nothing.html -o kept.html{list}")
        == refusal(1, "nothing.html is empty, so nothing was saved to kept.html")
    }

    expect read_file("list") == "an old list" and read_file("new-list") is none
    expect run_command("-m mi -e en kept.html") == CommandResult { stdout: tagged }
  })
}

test "an empty file, a blank input, or an empty input without --out is accepted" with scenarios {
  with_tool(() => {
    write_file("empty", "")
    expect run_command("-m mi -e en empty -o out") == CommandResult {}
    expect read_file("out") == ""
    expect run_command("-m mi -e en empty -o out") == CommandResult {}
    expect run_command("-m mi -e en empty -o empty") == CommandResult {}
    expect run_command("-m mi -e en -o out", input: "\n") == CommandResult {}
    expect read_file("out") == "\n"
    expect run_command("-m mi -e en -r list", input: "") == CommandResult {}
    expect read_file("list") == ""
  })
}

test "whatever fails, an article that's tagged in place is the old one or the new" with scenarios {
  with_tool(() => check_all_or_nothing("-m mi -e en in -o in"))
}

test "whatever fails, an article that's settled in place is the old one or the new" with scenarios {
  with_tool(() => {
    write_file("in", spelled_out("[en? take me]"))
    write_file("list", "in:1: mi en! [take me]")
    check_all_or_nothing("-m mi -e en in -o in -a list")
  })
}

test "two runs on one article act as if one ran after the other" with scenarios {
  with_tool(() => check_concurrent("-m mi -e en in -o in", "-m mi -e en in -o in"))
}
