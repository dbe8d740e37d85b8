// What comments, recordings and figures do to the words around them, in generated articles.
import ../helpers { prose_of }
import ./articles { Bit, Page, Step, article_of, mark }

// Markup that a reader doesn't see.
table Unshown   | source: Str {
  comment       | "<!-- a -->"
  long_comment  | "<!--\n\n-->"
  cdata         | "<![CDATA[ a ]]>"
  instruction   | "<?page 2?>"
  doctype       | "<!DOCTYPE html>"
  empty_end_tag | "</>"
}

test "markup that isn't shown parts words no more on its own line than at the end of one" (
  page: Page,
  before: List<Step>,
  after: List<Step>,
  first: Unshown,
  more: List<Unshown>,
) {
  source = article_of(page, before + [:add(:comment, [])] + after)
  unshown = ([first] + more).map(each => each.source)
  for line_end in ["\n", " \r\n\t"] {
    same_line = source.replace(Bit.comment.source, "the {unshown.join("")}{line_end}")
    own_lines =
      source.replace(Bit.comment.source, "the{line_end}{unshown.join(line_end)}{line_end}")
    expect prose_of(own_lines).words == prose_of(same_line).words
  }
}

// What a recording may hold, and still have no word.
table Wordless | source: Str {
  void         | "<source src='a'/>"
  block        | "<div><p></p></div>"
  unknown      | "<path lang='fr'></path>"
  bold         | "<b></b>"
  empty_line   | "\n\n"
  time         | "(1:20) "
  greek        | "λ "
  address      | "www.a.nz "
  code         | "<code>te</code>"
  figure       | "<svg><text>te</text></svg>"
  recording    | "<video><track/></video>"
}

test "whatever it holds, a recording or a figure with no words parts its neighbors as <img> does" (
  page: Page,
  before: List<Step>,
  after: List<Step>,
  contents: List<Wordless>,
) {
  source = article_of(page, before + [:add(:comment, [])] + after)
  expected = mark(source.replace(Bit.comment.source, "<img/>")).text
  gaps = prose_of(expected).words.map(word => word.gap)
  for name in "audio video picture svg math svg:svg m:math".words() {
    media = "<{name}>{contents.map(each => each.source).join("")}</{name}>"
    marked = mark(source.replace(Bit.comment.source, media)).text
    expect marked == expected.replace("<img/>", media)
    expect prose_of(marked).words.map(word => word.gap) == gaps
  }
}
