// The language of a page itself, and pages that are pasted or joined.
import server/scenarios { CommandResult, run_command, write_file }
import ../helpers { spelled_out }
import ../main { run_on, short_english, short_maori, with_tool }

test "a page whose language is undecided is tagged, and its doubts are listed" with scenarios {
  with_tool(() => {
    expect run_on(`<html lang=""><body><p>They take the boat. He aha te take?</p></body></html>`)
      == CommandResult {
        stdout: `<html lang=""><body><p><span lang="en">They take the boat</span>. `
          + `<span lang="mi">He aha te take</span>?</p></body></html>`,
      }

    start = `<html xmlns="http://www.w3.org/1999/xhtml" lang="" xml:lang=""><body>`
    end = `<p lang="">Haere mai.</p></body></html>`
    expect run_on("{start}<h1>take</h1><p>Read the story.</p>{end}") == CommandResult {
      stdout: start
        + `<h1><span lang="en" xml:lang="en" data-review="">take</span></h1>`
        + `<p><span lang="en" xml:lang="en">Read the story</span>.</p>`
        + end,
      stderr: "-:1: English? [take]\n",
    }
  })
}

test "a third language settles a page, unless its body is undecided" with scenarios {
  with_tool(() => {
    french = `<html lang="fr_FR"><body><p>Read the story. Kei te pai ahau.</p></body></html>`
    expect run_on(french) == CommandResult { stdout: french }

    start = `<html lang="fr"><body lang="en_NZ">`
    end = `<p lang="mul">Haere mai.</p></body></html>`
    expect run_on("{start}<p>Read the story. Kei te pai ahau.</p>{end}") == CommandResult {
      stdout: start
        + `<p><span lang="en">Read the story</span>. `
        + `<span lang="mi">Kei te pai ahau</span>.</p>`
        + end,
    }
  })
}

test "a sample whose language is undecided teaches its words" with scenarios {
  with_tool(() => {
    write_file("mi.html", "<html lang=\"\"><body><p>{short_maori}</p></body></html>")
    write_file("en.md", short_english)
    start = `<html lang="en-NZ"><body lang="MUL">`
    page = "{start}<p>They take the boat. Haere mai ki te whare.</p></body></html>"
    expect run_command("-m mi.html -e en.md", input: page) == CommandResult {
      stdout: start
        + `<p><span lang="en">They take the boat</span>. `
        + `<span lang="mi">Haere mai ki te whare</span>.</p></body></html>`,
    }
  })
}

test "a pasted page ends nothing around it, and the outer languages go on after it" with scenarios {
  with_tool(() => {
    settled = `<html><body><p lang="mi">Kia ora <html><body>te whare</body></html> more hope</p>`
      + "</body></html>"
    expect run_on(settled) == CommandResult { stdout: settled }

    start = "<html lang=\"en-NZ\"><body>\n"
      + "<p lang=\"mi\">Kia ora <html><body>the boat</body></html> the old house</p>\n"
      + "<html lang=\"fr\"><body>Bonjour</body></html>\n"
    expect run_on("{start}<p>He aha te take? Read the story.</p>\n</body></html>\n")
      == CommandResult {
        stdout: start
          + `<p><span lang="mi">He aha te take</span>? <span lang="en-NZ">Read the story</span>.</p>`
          + "\n</body></html>\n",
      }
  })
}

test "a pasted page with no end tags stops at the </p> around it" with scenarios {
  with_tool(() => {
    start = `<html lang="en"><body>`
    pasted = `<html lang="fr"><body>Bonjour`
    expect run_on("{start}<p>Haere mai {pasted}</p>\n<p>Read the story.</p></body></html>\n")
      == CommandResult {
        stdout: spelled_out(
          "{start}<p>[mi Haere mai] {pasted}</p>\n<p>[en Read the story].</p></body></html>\n"
        ),
      }
  })
}

test "a joined page takes the last one's place, and may have one pasted in it" with scenarios {
  with_tool(() => {
    start = "<html lang=\"fr\"><body><p>Bonjour</p></body></html>\n<html lang=\"\"><body>"
    pasted = `<html lang="fr"><body>Bonjour</p> te whare</body></html>`
    expect run_on("{start}<p>Haere mai {pasted} the old house</p></body></html>\n")
      == CommandResult {
        stdout: spelled_out(
          "{start}<p>[mi Haere mai] {pasted} [en the old house]</p></body></html>\n"
        ),
      }
  })
}
