// Reads HTML or XHTML into its prose and the tags between, keeping every position in the source.
//
// Tags that cross, or are never closed, are refused. Browsers repair those in ways that move words
// from one element to another, so we couldn't tell which words a language tag covers.
//
// There are two questions about XML. `Document.is_xhtml` is about the whole article, and stays true
// after its `</html>`. Ask it what counts as markup, and how to write a new tag. `Element.is_xml`
// is about one element's contents, and is also true in an HTML article's <svg> or <math>. Ask it
// where an element ends.
import html
import html/scan
import ./elements { Role }
import ./language { Language, is_undecided }
import ./nesting { Element }
import ./pages { Pages }
import ./xml_syntax { Section }

// What the existing tags say about some text.
pub type Scope =
  | untagged
  | tagged(Language?)    // none is a third language
  | doubtful(Language?)  // a guess that no speaker has settled yet

// Beside a language, this attribute says that it's only a guess.
pub const review_attribute = "data-review"

// Text with no markup in it. `parent` tells its innermost element from every other.
pub data Stretch { start: Size, end: Size, parent: Int, scope: Scope }

// An empty tag, such as <br> or <svg/>, both starts and ends its element.
pub type TagKind = start | end | empty

// Text that isn't prose has no piece.
pub type Piece =
  | text(Stretch)
  | tag(TagKind, Role)
  | fence
  | comment  // or any other markup that isn't shown and parts no words

pub data Extent { start: Size, end: Size }

// A `<span>` that gives a doubtful language and says nothing else, as the command's own do.
pub data GuessSpan { start_tag: Extent, end_tag: Extent }

pub data Document {
  pieces: List<Piece> = [],
  page_tag: Text? = none,      // the page's default language as it's written, such as "en-NZ"
  is_xhtml: Bool = false,      // from its XML declaration on, or else from an <html> that's XML
  set_off: List<Extent> = [],  // each element that could set off a headword, in the order they end
  guess_spans: List<GuessSpan> = [],
  guessed_by: Map<Int, Size> = Map(),  // which of those gives a stretch's `parent` its language
}

// No two stretches overlap, and they come in the source's order.
pub spec fn are_in_order(pieces: [Piece]) -> Bool {
  every at, piece in pieces {
    if piece is :text(stretch) { end_by(pieces[..at], stretch.start) }
  }
}

pub spec fn end_by(pieces: [Piece], limit: Int) -> Bool {
  every piece in pieces {
    if piece is :text(stretch) { stretch.end <= limit }
  }
}

pub type Fault =
  | cut_off
  | not_xhtml(root: Text)
  | never_closed(Text)
  | never_opened(Text)
  | not_empty(Text)
  | crossed(closing: Text, open: Text)

pub data Malformed { at: Size, fault: Fault }

pub fn Fault.message(self) -> Text {
  match self {
    :cut_off => "the text ends inside this tag"
    :not_xhtml(root) => "the only XML that can be tagged is XHTML, but this begins with <{root}>"
    :never_closed(name) => "<{name}> is never closed"
    :never_opened(name) => "</{name}> closes nothing"
    :not_empty(name) => "</{name}> can only come straight after <{name}>"
    :crossed(closing, open) => "</{closing}> comes while <{open}> is still open"
  }
}

type Reader {
  source: Str,
  pages: Pages,
  with_guesses: Bool = false,
  at: Size = 0,
  open: List<Element> = [Element {}],
  document: Document = Document {},
  last_void: (Text, Size)? = none,  // the last tag such as <br>, with no slash, and where it ended
}
  claim are_in_order(@document.pieces) and end_by(@document.pieces, @at)

// Only answers need the guess spans, so they aren't noted unless `with_guesses` asks for them.
pub fn read(source: Str, with_guesses: Bool = false) -> Document {
  claim if succeeds { are_in_order(result.pieces) }

  is_declared = xml_syntax.has_declaration(source)
  var reader = Reader {
    source,
    pages: Pages(source),
    with_guesses,
    open: [Element { is_xml: is_declared }],
    document: Document { is_xhtml: is_declared },
  }

  root = xml_syntax.prolog_end(source)
  if is_declared or is_xhtml_tag_at(source, root) { reader.at = root }

  while reader.at < source.size {
    match reader.markup_at(reader.at) {
      :text => reader.read_text()
      :start_tag => reader.read_start_tag()
      :end_tag => reader.read_end_tag()
      :empty_end_tag => reader.read_empty_end_tag()
      :comment => reader.read_comment()
    }
  }

  if reader.open[1..].last_where(element => element.needs_end_tag()) is some(unclosed) {
    fail Malformed { at: unclosed.start, fault: :never_closed(unclosed.name) }
  }

  reader.close_from(1, source.size)
  reader.document
}

fn is_xhtml_tag_at(source: Str, at: Size) -> Bool {
  if not source[at..].starts_with("<") { return false }

  var ahead = Reader { source, pages: Pages(source), at }
  tag = ahead.read_tag("<") catch _ { return false }
  declares_xhtml(tag)
}

fn declares_xhtml(tag: html.Tag) -> Bool { tag.name == "html" and tag.get("xmlns") is not none }

fn Reader.innermost(self) -> read Element { @open[@open.size - 1] }

fn Reader.is_outside_xml_root(self) -> Bool { @open.size == 1 and @innermost().is_xml }

fn Reader.markup_at(self, at: Size) -> scan.Markup {
  if @document.is_xhtml and @source[at] == '<' {
    if xml_syntax.is_name_at(@source, at + 1) { return :start_tag }
    if @source.get(at + 1) == '/' and xml_syntax.is_name_at(@source, at + 2) { return :end_tag }
  }

  scan.markup_at(@source, at)
}

// Returns where the text at the current position ends.
fn Reader.text_end(self) -> Size {
  claim result > @at

  var end = @at
  loop {
    end += 1 + @source.bytes[end + 1..].find_or_end('<')
    if end == @source.size or @markup_at(end) != :text { return end }
  }
}

fn Reader.read_text(edit self) {
  end = @text_end()
  text = @source[@at..end]

  // Words end the head, even if the page never says so.
  if @innermost().name == "head" and not @innermost().is_xml and not text.is_blank() {
    _ = @open.pop()
  }

  pages.note_text(edit @open[@open.size - 1], text)

  parent = @innermost()
  if not parent.is_verbatim and not @is_outside_xml_root() {
    stretch = Stretch { start: @at, end, parent: parent.start, scope: parent.scope }
    @document.pieces.push(:text(stretch))
  }

  @at = end
}

fn Reader.read_empty_end_tag(edit self) {
  @document.pieces.push(:comment)
  @at += "</>".size
}

fn Reader.read_comment(edit self) {
  // XML's sections can stand in an HTML article's <svg>, and after an XHTML one's </html>.
  has_sections = @innermost().is_xml or @document.is_xhtml
  is_shown = has_sections and Section.at_start_of(@source[@at..]) == :cdata
  @document.pieces.push(if is_shown { :tag(:empty, :object) } else { :comment })
  if not (has_sections and @skip_xml_section()) { @at = scan.comment(@source, @at).end }
}

// Moves past a comment, CDATA or processing instruction. Returns false if none begins here.
fn Reader.skip_xml_section(edit self) -> Bool {
  section = Section.at_start_of(@source[@at..]) else return false
  size = section.size_in(@source[@at..]) else fail Malformed { at: @at, fault: :cut_off }
  @at += size
  true
}

// Moves to the end tag of a script or other raw text. In XML, one inside CDATA or a comment doesn't
// count.
fn Reader.skip_raw_text(edit self, name: Str) {
  if not @innermost().is_xml {
    @at = scan.raw_text_end(@source, @at, name)
    return
  }

  var end = scan.end_tag_start(@source, @at, name, is_script: false)
  while @source[@at..end].find('<') is some(offset) {
    @at += offset
    if not @skip_xml_section() { @at += 1 }
    if @at > end {
      end = scan.end_tag_start(@source, @at, name, is_script: false)
    }
  }

  @at = end
}

// Reads the start or end tag at the current position, and moves past it.
fn Reader.read_tag(edit self, opener: Str) -> html.Tag {
  var attributes = List<scan.Attribute>()
  name_start = @at + opener.size
  tag = scan.tag(@source, name_start, edit attributes)
    else fail Malformed { at: @at, fault: :cut_off }
  @at = tag.end
  html.Tag {
    name: scan.normalize_name(@source[name_start..tag.name_end]),
    attributes: attributes.map(
      each => (
        scan.normalize_name(@source[each.name_start..each.name_end]),
        html.unescape_attribute(@source[each.value_start..each.value_end]),
      )
    ),
    is_self_closing: tag.is_self_closing,
  }
}

fn Reader.read_start_tag(edit self) {
  start = @at
  tag = @read_tag("<")
  if @is_outside_xml_root() and tag.name != "html" {
    fail Malformed { at: start, fault: :not_xhtml(tag.name) }
  }

  if nesting.find_implied_end(tag.name, @open, @pages) is some(depth) { @close_from(depth, start) }
  pages.note_child(edit @open[@open.size - 1], tag.name)

  if declares_xhtml(tag) or (tag.name == "html" and @innermost().is_xml) {
    @document.is_xhtml = true
  }

  is_xml =
    @innermost().is_xml or tag.name is "svg" | "math" or (tag.name == "html" and @document.is_xhtml)
  is_empty = html.is_void(tag.name) or (tag.is_self_closing and is_xml)
  @document.pieces.push(:tag(if is_empty { :empty } else { :start }, elements.role(tag.name)))

  // A span around a tooltip would give it a language, and nobody has read its words.
  if ["lang", "xml:lang", "title", "aria-label"].any(name => tag.get(name) is not none) {
    @document.pieces.push(:fence)
  }

  if html.is_void(tag.name) and not tag.is_self_closing { @last_void = (tag.name, @at) }
  if is_empty { return }

  is_verbatim = @innermost().is_verbatim or elements.is_verbatim(tag.name)
  standing = @pages.note_start(tag.name, @open)
  scope = @scope_inside(tag, is_own_page: standing.is_own())
  if @with_guesses and scope is :doubtful(_) { @note_guess(tag, start) }
  @open.push(Element { name: tag.name, start, scope, is_verbatim, is_xml, standing })
  if elements.holds_raw_text(tag.name) { @skip_raw_text(tag.name) }
}

fn written_language(tag: html.Tag) -> Str? { tag.get("xml:lang") else tag.get("lang") }

// Returns the scope that a start tag opens, and notes the page's default language.
fn Reader.scope_inside(edit self, tag: html.Tag, is_own_page: Bool) -> Scope {
  written = written_language(tag) else return @innermost().scope
  language = Language.of_tag(written)
  if is_own_page and language is not none {
    @document.page_tag = written.trim()
    return :untagged
  }

  if is_own_page and is_undecided(written) {
    @document.page_tag = none
    return :untagged
  }

  if tag.get(review_attribute) is none { :tagged(language) } else { :doubtful(language) }
}

// Notes the guess span, if any, that makes a new element doubtful.
fn Reader.note_guess(edit self, tag: html.Tag, start: Size) {
  if written_language(tag) is none {
    span = @document.guessed_by.get(@innermost().start) else return
    @document.guessed_by[start] = span
  } else if is_bare_span(tag) {
    @document.guessed_by[start] = @document.guess_spans.size
    start_tag = Extent { start, end: @at }
    @document.guess_spans.push(GuessSpan { start_tag, end_tag: Extent { start: @at, end: @at } })
  }
}

fn is_bare_span(tag: html.Tag) -> Bool {
  tag.name == "span"
    and tag.attributes.all(((name, _)) => name is "lang" | "xml:lang" or name == review_attribute)
}

// A span always has an end tag, or else the article is refused.
fn Document.note_end_tag(edit self, element_start: Int, end_tag: Extent) {
  claim @pieces == old @pieces

  at = @guessed_by.get(element_start) else return
  edit span = @guess_spans[at]
  if span.start_tag.start == element_start { span.end_tag = end_tag }
}

// Closes the element at `depth` and those inside it, whose contents stop at `end`.
fn Reader.close_from(edit self, depth: Size, end: Size) {
  for element in reverse @open[depth..] {
    if elements.sets_off(element.name) {
      @document.set_off.push(Extent { start: element.start, end })
    }
  }

  @open.truncate(depth)
}

fn Reader.read_end_tag(edit self) {
  start = @at
  name = @read_tag("</").name
  @document.pieces.push(:tag(:end, elements.role(name)))
  if html.is_void(name) {
    @pass_void_end_tag(name, start)
    return
  }

  depth = nesting.find_blocker(name, start, @open, edit @pages)
  blocker = @open[depth]
  if blocker.name == name {
    if blocker.scope is :doubtful(_) {
      @document.note_end_tag(blocker.start, Extent { start, end: @at })
    }

    @pages.note_end(edit @open, depth)
    if not @open[depth].outlasts_end_tag() { @close_from(depth, start) }
  } else if nesting.is_harmless_stray(name, blocker) {
    @document.pieces.push(:fence)
  } else if @open.any(element => element.name == name) {
    fail Malformed { at: start, fault: :crossed(name, blocker.name) }
  } else {
    fail Malformed { at: start, fault: :never_opened(name) }
  }
}

// A tag such as </br> closes nothing. But XML would put whatever lies between <br> and </br> inside
// the element.
fn Reader.pass_void_end_tag(edit self, name: Str, start: Size) {
  if @document.is_xhtml and not @follows_void(name, start) {
    fail Malformed { at: start, fault: :not_empty(name) }
  }

  @document.pieces.push(:fence)
}

fn Reader.follows_void(self, name: Str, at: Size) -> Bool {
  @last_void is some((void, end)) and void == name and @source[end..at].is_blank()
}
