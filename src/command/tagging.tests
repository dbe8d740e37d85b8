// What the command tags, and what it lists.
import server/scenarios { CommandResult, read_file, run_command, write_file }
import ../helpers { spelled_out }
import ../main { run_on, with_tool }

test "a doubt is listed on every run, until a speaker settles it" with scenarios {
  with_tool(() => {
    guessed = `<dt><span lang="mi" data-review="">take</span></dt>`
    write_file("in", "<dt>take</dt>")
    expect run_command("-m mi -e en in")
      == CommandResult { stdout: guessed, stderr: "in:1: Māori? [take]\n" }
    for _ in 0..2 {
      expect run_command("-m mi -e en in -o in --review list") == CommandResult {}
      expect read_file("in") == guessed
      expect read_file("list") == "in:1: Māori? [take]\n"
    }

    settled = `<dt><span lang="en">take</span></dt>`
    write_file("in", settled)
    expect run_command("-m mi -e en in -r list") == CommandResult { stdout: settled }
    expect read_file("list") == ""
  })
}

test "the list names the file that has the tags" with scenarios {
  with_tool(() => {
    expect run_command("-m mi -e en -o out", input: "\n<dt>take")
      == CommandResult { stderr: "out:2: Māori? [take]\n" }
  })
}

test "every sample is learned from" with scenarios {
  with_tool(() => {
    write_file("more", "zzz zzz")
    expect run_command("-m mi -m more -e en", input: "zzz").stdout == `<span lang="mi">zzz</span>`
    expect run_command("-m mi -e en -e more", input: "zzz").stdout == `<span lang="en">zzz</span>`
  })
}

test "a title, code, an address, an attribute and a script are left alone" with scenarios {
  with_tool(() => {
    page = "<title>te reo</title>\n"
      + "<p>Read the story <code>te whare</code> of the old house: https://a.nz/te-reo</p>\n"
      + "<p>Haere mai <a href=\"#\" title=\"the house\">ki te whare</a>.</p>\n"
      + "<script>te <b> the</script>\n"
    expect run_on(page) == CommandResult {
      stdout: spelled_out(
        "<title>te reo</title>\n"
          + "<p>[en Read the story] <code>te whare</code> [en of the old house]: "
          + "https://a.nz/te-reo</p>\n"
          + "<p>[mi Haere mai] <a href=\"#\" title=\"the house\">[mi ki te whare]</a>.</p>\n"
          + "<script>te <b> the</script>\n"
      ),
    }
  })
}

test "a word is known however it's typed, across a tag, and as a possessive" with scenarios {
  with_tool(() => {
    typed = "Te take o te\u{304}nei hui, o t&#275;nei hui, o T&Emacr;NEI hui"
    expect run_on("<p>{typed}.</p>\r\n<p><b>wha</b>re</p>\r\n<p>Read the whare's story.</p>\r\n")
      == CommandResult {
        stdout: spelled_out(
          "<p>[mi {typed}].</p>\r\n<p><b>[mi wha]</b>[mi re]</p>\r\n"
            + "<p>[en Read the] [mi whare's] [en story].</p>\r\n"
        ),
      }
  })
}

test "an editor's language ends where an end tag was left out" with scenarios {
  with_tool(() => {
    page = "<dl><dt lang=\"mi\">the boat<dd>The old house<dt>Haere mai</dl>\n"
      + "<p lang=\"fr\">te whare<ul><li>Kei te pai<li>Read the story</ul></p>\n"
    expect run_on(page) == CommandResult {
      stdout: spelled_out(
        "<dl><dt lang=\"mi\">the boat<dd>[en The old house]<dt>[mi Haere mai]</dl>\n"
          + "<p lang=\"fr\">te whare<ul><li>[mi Kei te pai]<li>[en Read the story]</ul></p>\n"
      ),
    }
  })
}

test "a reference stays whole, though its name has a macron" with scenarios {
  with_tool(() => {
    start = "<?xml version=\"1.0\"?>\n"
      + "<!DOCTYPE html [<!ENTITY Māori \"M&#257;ori\"><!ENTITY ā \"&#257;\">]>\n"
      + "<html xmlns=\"http://www.w3.org/1999/xhtml\"><body>\n"
    end = "</body></html>\n"
    expect run_on("{start}<p>Read the &Māori; story.</p>\n<p>Haere mai ki te &ā; whare.</p>\n{end}")
      == CommandResult {
        stdout: start
          + "<p><span lang=\"en\" xml:lang=\"en\">Read the &Māori; story</span>.</p>\n"
          + "<p><span lang=\"mi\" xml:lang=\"mi\">Haere mai ki te &ā; whare</span>.</p>\n"
          + end,
      }
  })
}

test "a line that holds a comment isn't empty, and one that's empty parts words" with scenarios {
  with_tool(() => {
    page = "<p>They\n<!-- check -->\ntake.</p>\n<p>Ko te\n  <!-- a -->\n  <?page 2?>\n  take.</p>\n"
      + "<p>Ko te\n<!-- b -->\n\ntake.</p>\n"
    expect run_on(page) == CommandResult {
      stdout: spelled_out(
        "<p>[en They\n<!-- check -->\ntake].</p>\n"
          + "<p>[mi Ko te\n  <!-- a -->\n  <?page 2?>\n  take].</p>\n"
          + "<p>[mi Ko te]\n<!-- b -->\n\n[en? take].</p>\n"
      ),
      stderr: "-:11: English? [take]\n",
    }
  })
}

test "a recording or a figure with no words parts its neighbors as <img> does" with scenarios {
  with_tool(() => {
    for media in [
      `<img src="a.png">`,
      `<audio><source src="a.mp3"></audio>`,
      `<video><source src="a.mp4"><track src="a.vtt"></video>`,
      `<picture><img src="a.png"></picture>`,
      `<svg><g><path d="M0 0"/></g></svg>`,
      "<math><mi>x</mi></math>",
    ] {
      expect run_on("<p>Ko te {media} take.</p>\n") == CommandResult {
        stdout: spelled_out("<p>[mi Ko te] {media} [mi? take].</p>\n"),
        stderr: "-:1: Māori? Ko te [take]\n",
      }
    }

    expect run_on(`<p><audio src="a.mp3">Read the story</audio></p>`) == CommandResult {
      stdout: spelled_out(`<p><audio src="a.mp3">[en Read the story]</audio></p>`),
    }
  })
}

test "a video with words cuts its sentence, and a formula with a prefix doesn't" with scenarios {
  with_tool(() => {
    formula = "<m:math><m:mi>x</m:mi></m:math>"
    video = `<video><source src="a.mp4">`
    expect run_on(
      "<p>Ko te {formula} take.</p>\n<p>Ko te {video}Read the story</video> take.</p>\n"
    )
      == CommandResult {
        stdout: spelled_out(
          "<p>[mi Ko te] {formula} [mi? take].</p>\n"
            + "<p>[mi Ko te] {video}[en Read the story]</video> [en? take].</p>\n"
        ),
        stderr: "-:1: Māori? Ko te [take]\n-:2: English? [take]\n",
      }
  })
}
