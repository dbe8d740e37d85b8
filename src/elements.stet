// What each HTML element means for the prose around it. Names are in lowercase.
//
// A name may have a namespace's prefix, as in `<m:math>` or `<svg:style>`. That doesn't change what
// the element holds, so `is_verbatim` and a role's `is_media` look past it. But HTML's parser takes
// such a name for an unknown one, so for all else it's a block, and never raw text.

// What lies between two words, from the closest tie to the loosest.
pub type Gap =
  | space    // only spaces or a hyphen
  | pause    // a comma, a number or a picture
  | shift    // a quote, a bracket, italics or a sentence's end, where writers often change language
  | passage  // a new paragraph, heading or cell

pub fn Gap.or_looser(self, other: Gap) -> Gap {
  if Int(other) > Int(self) { other } else { self }
}

// A fence is something that a new tag must never enclose. Media are recordings and figures. One
// that has no words parts its neighbors as <img> does, whatever the gaps of its own tags and of
// those inside it.
pub table Role | splits_words: Bool | gap: Gap | is_fence: Bool | is_media: Bool {
  plain        | false              | :space   | false          | false
  emphasis     | false              | :shift   | false          | false
  aside        | true               | :shift   | false          | false
  object       | true               | :pause   | true           | false
  block        | true               | :passage | true           | false
  inline_media | true               | :pause   | true           | true
  block_media  | true               | :passage | true           | true
}

pub fn Role.is_block(self) -> Bool { @gap == :passage }

pub fn role(name: Str) -> Role {
  local = after_prefix(name) else return unprefixed_role(name)
  if unprefixed_role(local).is_media { :block_media } else { :block }
}

fn after_prefix(name: Str) -> Str? { name.cut(':').1 }

// An element that isn't known counts as a block, since a span may not be allowed around it.
table unprefixed_role(name: Str) -> Role {
  "span" or "abbr" or "bdi" or "bdo" or "data" or "time" or "wbr" => :plain
  "font" or "big" or "small" or "ins" or "s" or "strike" => :plain
  "a" or "b" or "cite" or "dfn" or "em" or "i" or "mark" => :emphasis
  "strong" or "u"                            => :emphasis
  "br" or "del" or "q" or "sub" or "sup"     => :aside
  "code" or "kbd" or "samp" or "tt" or "var" => :object
  "img" or "input"                           => :object
  "audio" or "math" or "svg"                 => :inline_media
  "video" or "picture"                       => :block_media
  else                                       => :block
}

// Whether the element sets off a headword, if that's all that it holds.
pub table sets_off(name: Str) -> Bool {
  "h1" or "h2" or "h3" or "h4" or "h5" or "h6" or "dt" => true
  "dfn" or "b" or "strong" or "i" or "em" => true
  else                                    => false
}

// Whether a browser reads the element's contents as text, so that a tag there would show as typed.
pub table holds_raw_text(name: Str) -> Bool {
  "script" or "style" or "textarea" or "title" or "xmp" => true
  "iframe" or "noembed" or "noframes" or "plaintext" => true
  else => false
}

// Whether the element's contents are left alone, since they aren't prose or can't hold a span.
pub fn is_verbatim(name: Str) -> Bool { is_unprefixed_verbatim(after_prefix(name) else name) }

table is_unprefixed_verbatim(name: Str) -> Bool {
  "code" or "kbd" or "samp" or "tt" or "var" => true
  "datalist" or "math" or "option" or "select" or "svg" => true
  else                                       => holds_raw_text(name)
}

// No word is found in raw text, and no span goes around anything that's left alone.
claim every name: Text {
  if holds_raw_text(name) { is_verbatim(name) }
}

claim every name: Text {
  if is_verbatim(name) { role(name).is_fence }
}

// Whether HTML lets a writer leave out the element's end tag.
pub table has_optional_end(name: Str) -> Bool {
  "html" or "head" or "body" or "p" or "li" or "dt" or "dd" => true
  "rp" or "rt" or "optgroup" or "option" => true
  "caption" or "colgroup" or "thead" or "tbody" or "tfoot" => true
  "tr" or "td" or "th"                   => true
  else                                   => false
}

// Whether the start tag `next` ends an `open` element whose end tag was left out.
pub fn is_ended_by(open: Str, next: Str) -> Bool {
  match open {
    "p" => ends_paragraph(next)
    "head" => not belongs_in_head(next)
    "dt" | "dd" => next is "dt" | "dd"
    "rp" | "rt" => next is "rp" | "rt"
    "option" => next is "option" | "optgroup"
    "td" | "th" => next is "td" | "th" | "tr" or is_table_section(next)
    "tr" => next == "tr" or is_table_section(next)
    "caption" | "colgroup" => next is "td" | "th" | "tr" or is_table_section(next)
    "thead" | "tbody" | "tfoot" => is_table_section(next)
    else => has_optional_end(open) and next == open
  }
}

// Whether an element begins a page's body, if it comes before any <body> tag.
pub fn is_content(name: Str) -> Bool {
  name is not "html" | "head" | "body" and not belongs_in_head(name)
}

table belongs_in_head(name: Str) -> Bool {
  "base" or "basefont" or "bgsound" or "link" or "meta" or "noframes" or "noscript" => true
  "script" or "style" or "template" or "title" => true
  else                                         => false
}

fn is_table_section(name: Str) -> Bool {
  name is "caption" | "colgroup" | "thead" | "tbody" | "tfoot"
}

table ends_paragraph(name: Str) -> Bool {
  "address" or "article" or "aside" or "blockquote" or "center" or "details" => true
  "dialog" or "div" or "dl" or "dt" or "dd" or "fieldset" or "figcaption" => true
  "figure" or "footer" or "form" or "header" or "hgroup" or "hr" or "li" => true
  "h1" or "h2" or "h3" or "h4" or "h5" or "h6" or "main" or "menu" or "nav" => true
  "ol" or "p" or "pre" or "search" or "section" or "summary" or "table" => true
  "ul" or "xmp" or "dir" or "listing" => true
  else                                => false
}
