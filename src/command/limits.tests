// The limits that README.md warns of. The owner has chosen to leave each as it is.
import server/scenarios { CommandResult, read_file, run_command, write_file }
import ../helpers { spelled_out }
import ../main { refusal, run_on, tagged, with_tool }

test "a plain-text sample with < before a letter is read as HTML" with scenarios {
  with_tool(() => {
    expect run_on("te", english: "Write to <jo@example.nz>.")
      == refusal(1, "en.txt:1:10: <jo@example.nz> is never closed")
    expect run_on("te", english: "Write to &lt;jo@example.nz>.").exit_code == 0
  })
}

test "English or Māori on a sample's own page is ignored" with scenarios {
  with_tool(() => {
    write_file("more", each("<html lang=en>zzz zzz", "<body lang=en>zzz zzz"))
    expect run_on("zzz", "-m more").stdout == spelled_out("[mi zzz]")
  })
}

test "a second file after one -m is the article" with scenarios {
  with_tool(() => {
    expect run_command("-m mi in -e en", input: "the boat") == CommandResult { stdout: tagged }
  })
}

test "--out can replace answers, and --review can if they lack their !" with scenarios {
  with_tool(() => {
    write_file("list", "in:1: Māori! [take]\n")
    expect run_command("-m mi -e en in -o list") == CommandResult {}
    expect read_file("list") == tagged

    write_file("list", "in:1: English [take]\n")
    expect run_command("-m mi -e en in -r list") == CommandResult { stdout: tagged }
    expect read_file("list") == ""
  })
}

test "only the last -a counts" with scenarios {
  with_tool(() => {
    write_file("first", "-:1: mi! [take]\n")
    expect run_on("<p>take\n<p>take", "-a first", answered: "-:2: mi! [take]\n") == CommandResult {
      stdout: spelled_out("<p>[en? take]\n<p>[mi take]"),
      stderr: "-:1: English? [take]\n",
    }
  })
}

test "joined pages all get the last one's code" with scenarios {
  with_tool(() => {
    pages = "<html lang=en-NZ><body>the boat</body></html><html lang=en-US><body>the boat"
    expect run_on(pages).stdout == pages.replace("the boat", `<span lang="en-US">the boat</span>`)
  })
}

test "the words after a pasted page with no end tags can keep its language" with scenarios {
  with_tool(() => {
    start = "<p>1 <html lang=fr><body>Bonjour"
    rest = "</p>the boat <html><body></body></html> 2"
    expect run_on(start + rest).stdout == start + rest
    expect run_on("{start}</body></html>{rest}").stdout
      == "{start}</body></html>" + rest.replace("the boat", spelled_out("[en the boat]"))
  })
}

test "template code can get spans, and elements that touch make one word" with scenarios {
  with_tool(() => {
    expect run_on("\{\{ story }}").stdout == spelled_out("\{\{ [en story] }}")
    expect run_on("<b>old</b><span>house</span>", "-w old").stdout
      == spelled_out("<b>[en old]</b><span>[en house]]")
  })
}
