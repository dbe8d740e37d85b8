// Builds well-formed XHTML from the markup on which XML and HTML differ. Each page is built along
// with its answer, so no reader has to judge it.
import html
import ../helpers { model_of }
import ../marking
import ../markup

table Scrap   | source: Str {
  word        | "the "
  tag_end     | ">"
  arrow       | "->"
  start_tag   | "<b>"
  end_tag     | "</b>"
  empty_tag   | "<br/>"
  page        | "<html xmlns='x'>"
  script      | "<script>"
  script_end  | "</script>"
  comment     | "<!--"
  comment_end | "-->"
  instruction | "<?"
  subset_end  | "]>"
  quote       | "\""
  apostrophe  | "'"
}

// Puts the scraps between two marks, less any that would end it early.
fn enclosed(opener: Str, scraps: [Scrap], closer: Str, forbidden: Str) -> Text {
  kept = scraps.map(scrap => scrap.source).filter(source => not source.contains(forbidden))
  "{opener}{kept.join("")} {closer}"
}

// What may stand anywhere.
type Aside = comment(List<Scrap>) | instruction(List<Scrap>)

fn Aside.source(self) -> Text {
  match self {
    :comment(scraps) => enclosed("<!--", scraps, "-->", forbidden: "--")
    :instruction(scraps) => enclosed("<?note a", scraps, "?>", forbidden: "?")
  }
}

type Declaration = aside(Aside) | in_quotes(List<Scrap>) | in_apostrophes(List<Scrap>)

fn Declaration.source(self) -> Text {
  match self {
    :aside(aside) => aside.source()
    :in_quotes(scraps) => enclosed(`<!ENTITY a "`, scraps, `">`, forbidden: `"`)
    :in_apostrophes(scraps) => enclosed("<!ENTITY b '", scraps, "'>", forbidden: "'")
  }
}

table Name   | source: Str {
  plain      | "kupu"
  macron     | "āhua"
  underscore | "_kupu"
  other      | "語"
}

type Content =
  | aside(Aside)
  | cdata(List<Scrap>)
  | script(List<Scrap>)
  | style(Aside)
  | empty(Name)
  | tagged(Name)
  | untagged(Name)

// `word` stands wherever there's a word to tag.
fn Content.source(self, word: Str) -> Text {
  match self {
    :aside(aside) => aside.source()
    :cdata(scraps) => enclosed("<![CDATA[", scraps, "]]>", forbidden: "]]")
    :script(scraps) => enclosed("<script><![CDATA[", scraps, "]]></script>", forbidden: "]]")
    :style(aside) => "<style>{aside.source()}</style>"
    :empty(name) => "<{name.source} class='the'/>"
    :tagged(name) => "<{name.source} xml:lang='en'>te</{name.source}>"
    :untagged(name) => "<{name.source}>{word}</{name.source}>"
  }
}

data XhtmlPage {
  has_declaration: Bool,
  before: List<Aside>,
  doctype: List<Declaration>?,
  body: List<Content>,
  after: List<Aside>,
}

fn XhtmlPage.source(self, word: Str) -> Text {
  var text = if @has_declaration { "<?xml version='1.0'?>\n" } else { "" }
  for aside in @before { text.add(aside.source() + "\n") }
  if @doctype is some(declarations) {
    text.add("<!DOCTYPE html SYSTEM 'a>b' [{declarations.map(each => each.source()).join("")}]>")
  }

  text.add("<html xmlns='http://www.w3.org/1999/xhtml'>")
  for content in @body { text.add("{content.source(word)}<p>{word}</p>") }
  text.add("</html>")
  for aside in @after { text.add(aside.source()) }
  text
}

test "well-formed XHTML is accepted, and just its untagged words are tagged" (page: XhtmlPage) {
  marked = marking.mark(page.source("whānau"), model_of("te whānau", "the family"))
  expect marked.text == page.source(`<span lang="mi" xml:lang="mi">whānau</span>`)
}

// The characters of a name, from productions 4 and 4a of the XML standard.
const name_start_ranges: List<(Int, Int)> = [
  (0x3a, 0x3a),
  (0x41, 0x5a),
  (0x5f, 0x5f),
  (0x61, 0x7a),
  (0xc0, 0xd6),
  (0xd8, 0xf6),
  (0xf8, 0x2ff),
  (0x370, 0x37d),
  (0x37f, 0x1fff),
  (0x200c, 0x200d),
  (0x2070, 0x218f),
  (0x2c00, 0x2fef),
  (0x3001, 0xd7ff),
  (0xf900, 0xfdcf),
  (0xfdf0, 0xfffd),
  (0x10000, 0xeffff),
]

const name_ranges: List<(Int, Int)> =
  name_start_ranges + [(0x2d, 0x2e), (0x30, 0x39), (0xb7, 0xb7), (0x300, 0x36f), (0x203f, 0x2040)]

// Picks a character by its range, and by how far it is from one of that range's ends.
data Pick { range: u8, offset: u32, is_from_top: Bool }

fn Pick.among(self, ranges: [(Int, Int)]) -> Char {
  (low, high) = ranges[Int(@range) % ranges.size]
  offset = Int(@offset) % (high - low + 1)
  code = if @is_from_top { high - offset } else { low + offset }
  Char.of(u32(code)) else panic("each range has only characters")
}

test "a reference with any name that XML allows stays whole, and is no word" (
  first: Pick,
  rest: List<Pick>,
) {
  // The macron would be a word if the name were split, and keeps it from being one of HTML's.
  name =
    "{first.among(name_start_ranges)}ā" + rest.map(pick => "{pick.among(name_ranges)}").join("")
  model = model_of("te whānau", "the family")
  for (start, end) in [("<p>", ""), ("<html xmlns='x'>", "</html>")] {
    for (before, after) in [("", ""), ("te ", " whānau"), ("the", "whānau"), ("&", ";")] {
      usual = marking.mark("{start}{before}&Maori;{after}{end}", model)
      expect usual.text.contains("&Maori;")
      expect marking.mark("{start}{before}&{name};{after}{end}", model)
        == marking.Marked { ..usual, text: usual.text.replace("Maori", name) }
    }
  }
}

const html_names = """
  a area b base body br button caption code col dd div dl embed h1 head hr html iframe img input li
  link math meta object option p param plaintext script source span svg table td title tr track wbr
  """

test "whatever an element's name, its language holds or the page is refused" {
  for name in html_names.words() {
    element = "<{name} xml:lang='fr'>te whānau</{name}>"
    source = "<html xmlns='x'><div>te {element} te</div></html>"
    if html.is_void(name) {
      expect markup.read(source) fails markup.Malformed { .. }
    } else {
      span = `<span lang="mi" xml:lang="mi">te</span>`
      expect marking.mark(source, model_of("te te te", "the family")).text
        == "<html xmlns='x'><div>{span} {element} {span}</div></html>"
    }
  }
}
