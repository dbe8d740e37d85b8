// Splits a document's prose into words, and remembers where each one is in the source.
part proofs/prose

import html
import unicode
import ./addresses
import ./elements { Gap, Role }
import ./markup { Document, Piece, Scope, Stretch, TagKind }
import ./xml_syntax

// `start..end` is in the prose's text, and `gap` is what parts the word from the one before.
pub data Word { start: Size, end: Size, gap: Gap, scope: Scope }

// The part of a word that lies in one stretch of the source: `<b>whaka</b>papa` has two. Fragments
// are in the same `zone` if there's no fence between them.
pub data Fragment { start: Size, end: Size, word: Size, parent: Int, zone: Int }

pub data Prose {
  text: Text = "",  // as a reader sees it: no tags or references, and single spaces
  words: List<Word> = [],
  fragments: List<Fragment> = [],
}

pub fn Prose.written(self, word: Word) -> Str { @text[word.start..word.end] }

// The words from `first` to `last`, inclusive.
pub data WordRange { first: Size, last: Size }

pub fn WordRange.size(self) -> Int { @last - @first + 1 }

pub fn WordRange.holds(self, other: WordRange) -> Bool {
  @first <= other.first and other.last <= @last
}

// `is_whole` says that none of the words has a fragment outside the part that holds them.
pub data Held { words: WordRange, is_whole: Bool }

// Returns the words that have one of the fragments in the source from `start` to `end`.
pub fn held_between(fragments: [Fragment], start: Size, end: Size) -> Held? {
  from = fragments.partition_point(fragment => fragment.start < start)
  to = fragments.partition_point(fragment => fragment.start < end)
  if from >= to { return none }

  first = fragments[from].word
  last = fragments[to - 1].word
  is_whole = fragments.get(from - 1)?.word != first and fragments.get(to)?.word != last
  Held { words: WordRange { first, last }, is_whole }
}

pub fn Prose.words_between(self, start: Size, end: Size) -> WordRange? {
  held_between(@fragments, start, end)?.words
}

// Returns the form in which words are compared. It ignores case, digits, soft hyphens and how a
// macron was typed, but not the macron itself: "māte" isn't "mate".
pub fn spelling(written: Str) -> Text {
  if written.bytes.all(byte => byte.is_letter()) { return written.lower_ascii() }

  var kept = ""
  for char in unicode.nfd(unicode.lower(written)).chars {
    match kind_of(char) {
      :letter | :accent => kept.push_char(char)
      :apostrophe => kept.push('\'')
      else => {}
    }
  }

  kept
}

type Kind =
  | letter
  | digit
  | accent  // a combining mark, such as a macron that's typed after its vowel
  | apostrophe
  | invisible  // such as a soft hyphen
  | blank
  | foreign  // a letter of another script, which is neither Māori nor English
  | punctuation(Gap)

fn kind_of(char: Char) -> Kind {
  match char {
    'a'..='z' | 'A'..='Z' => :letter
    '0'..='9' => :digit
    ' ' | '\t' | '\n' | '\r' => :blank
    '\'' | '’' => :apostrophe
    '-' | '‐' | '‑' => :punctuation(:space)
    ',' => :punctuation(:pause)
    '\u{200b}' => :blank  // A space of no width still parts words.
    else => match unicode.category(char) {
      :nonspacing_mark | :spacing_mark | :enclosing_mark => :accent
      :format => :invisible
      :space_separator | :line_separator | :paragraph_separator | :control => :blank
      _ if not unicode.is_letter(char) => :punctuation(:shift)
      else => if unicode.script(char) is :latin | :common { :letter } else { :foreign }
    }
  }
}

// One character or reference, which no tag may split.
data Unit { char: Char, size: Size }

// Unlike an XML name, one of these may begin with a digit, a hyphen or a dot.
const ascii_name = ascii_set_where(c => c is 'a'..='z' | 'A'..='Z' | '0'..='9' | '_' | '-' | '.')

fn first_unit(text: Str) -> Unit {
  claim 0 < result.size <= text.size

  (char, size) = text.bytes.decode_char(0) else panic("the text isn't empty")
  if char != '&' { return Unit { char, size } }

  // XML can declare names of its own, so an unknown `&name;` is kept whole too.
  name_end = max(xml_syntax.name_end(text, 1), text.skip(1, ascii_name))
  if name_end > 1 and text.get(name_end) == ';' and html.entity(text[1..name_end]) is none {
    return Unit { char: '\u{fffd}', size: name_end + 1 }
  }

  (decoded, used) = html.parse_reference(text[1..], false) else return Unit { char, size }
  Unit {
    char: decoded.chars.first() else panic("a reference stands for something"),
    size: used + 1,
  }
}

// Whether there's more than a number in the fragment. A macron that's typed on its own counts.
pub fn has_letter(source: Str, fragment: Fragment) -> Bool {
  var at = fragment.start
  while at < fragment.end {
    unit = first_unit(source[at..fragment.end])
    if kind_of(unit.char) is :letter | :accent { return true }
    at += unit.size
  }

  false
}

// How many words came before a recording or a figure, and the gap that it leaves if it adds none.
data Media { words_before: Size, gap: Gap }

type Splitter {
  prose: Prose = Prose {},
  gap: Gap = :passage,  // the loosest since the last word
  zone: Int = 0,
  line_breaks: Int = 0,  // since the last thing that wasn't blank
  has_open_word: Bool = false,
  has_apostrophe: Bool = false,  // one that's part of the open word only if a letter follows
  last_break: Size = 0,          // where in the text the next address could begin
  open_media: List<Media> = [],
}
  // Fragments come in their words' order, so dropping the last words drops all of theirs.
  claim every fragment in @prose.fragments { fragment.word < @prose.words.size }
  claim every at, fragment in @prose.fragments {
    every earlier in @prose.fragments[..at] { earlier.word <= fragment.word }
  }

spec fn scope_of(fragment: Fragment, article: Prose) -> Scope? {
  article.words.get(fragment.word)?.scope
}

// The fragment is within the stretch, and has its element and its language.
spec fn lies_in(fragment: Fragment, stretch: Stretch, article: Prose) -> Bool {
  stretch.start <= fragment.start < fragment.end <= stretch.end
    and fragment.parent == stretch.parent
    and scope_of(fragment, article) == stretch.scope
}

// Each fragment is in one stretch of prose, so a tag at its edge can't be in any markup.
pub spec fn is_placed(article: Prose, pieces: [Piece]) -> Bool {
  every fragment in article.fragments {
    any piece in pieces {
      piece is :text(stretch) and lies_in(fragment, stretch, article)
    }
  }
}

pub fn split(source: Str, document: Document) -> Prose {
  claim if markup.are_in_order(document.pieces) { is_placed(result, document.pieces) }

  var splitter = Splitter {}
  for done, piece in document.pieces {
    invariant if markup.are_in_order(document.pieces) {
      is_placed(splitter.prose, document.pieces[..done])
    }

    match piece {
      :text(stretch) => splitter.add_stretch(source, stretch)
      :fence => splitter.zone += 1
      :tag(kind, role) => splitter.add_tag(kind, role)
      :comment => splitter.line_breaks = 0
    }
  }

  splitter.add_break(' ', :space)
  splitter.prose
}

// Splits text in which `<` and `&` are only punctuation.
pub fn split_plain(text: Str) -> Prose {
  source = text.replace("&", "&amp;")
  stretch = Stretch { start: 0, end: source.size, parent: -1, scope: :untagged }
  split(source, Document { pieces: [:text(stretch)] })
}

fn Splitter.add_stretch(edit self, source: Str, stretch: Stretch) {
  claim if are_before(old @prose.fragments, stretch) { adds_only_in(stretch, @prose, old @prose) }

  // In `<i lang="mi">iwi</i>s`, the editor has said where the Māori ends.
  if @prose.words.last() is some(word) and word.scope != stretch.scope { @end_word() }

  var at = stretch.start
  while at < stretch.end {
    invariant at >= stretch.start
    invariant if @has_open_word and @prose.words.last() is some(word) {
      word.scope == stretch.scope
    }

    invariant if are_before(old @prose.fragments, stretch) {
      adds_only_in(stretch, @prose, old @prose)
        and every fragment in @prose.fragments { fragment.start <= at }
    }

    unit = first_unit(source[at..stretch.end])
    kind = kind_of(unit.char)
    match kind {
      :letter | :digit => @add_to_word(unit, at, stretch)
      :accent if @has_open_word => @add_to_word(unit, at, stretch)
      :accent => @prose.text.push_char(unit.char)
      :invisible => {}
      :blank => @add_break(' ', :space)
      :apostrophe if @has_open_word and not @has_apostrophe => {
        @has_apostrophe = true
        @prose.text.push_char(unit.char)
      }
      :apostrophe => @add_punctuation(unit.char, :shift)
      :punctuation(gap) if addresses.is_ended_by(unit.char) => @add_break(unit.char, gap)
      :punctuation(gap) => @add_punctuation(unit.char, gap)
      :foreign => {
        @add_punctuation(unit.char, :shift)
        @zone += 1
      }
    }

    // An empty line parts the paragraphs of plain text.
    if kind != :blank { @line_breaks = 0 } else if unit.char == '\n' { @line_breaks += 1 }
    if @line_breaks == 2 {
      @loosen(:passage)
      @zone += 1
    }

    at += unit.size
  }
}

fn Splitter.add_tag(edit self, kind: TagKind, role: Role) {
  if role.splits_words { @add_break(' ', :space) }
  if role.is_fence { @zone += 1 }
  @line_breaks = 0
  if role.is_media { @loosen_at_media(kind, role) } else { @loosen(role.gap) }
}

// Whether a recording or a figure has words isn't known until it ends. If it has none, all that's
// in it counts as one <img>.
fn Splitter.loosen_at_media(edit self, kind: TagKind, role: Role) {
  if kind != :end {
    @open_media.push(Media {
      words_before: @prose.words.size,
      gap: @gap.or_looser(Role.object.gap),
    })
  }

  @loosen(role.gap)
  if kind != :start {
    media = @open_media.pop() else panic("its end tag is refused unless it has had a start tag")
    if @prose.words.size == media.words_before { @gap = media.gap }
  }
}

fn Splitter.add_to_word(edit self, unit: Unit, at: Size, stretch: Stretch) {
  start = @prose.text.size
  @prose.text.push_char(unit.char)
  if not @has_open_word {
    @prose.words.push(Word { start, end: start, gap: @gap, scope: stretch.scope })
  }

  word = @prose.words.size - 1
  @prose.words[word].end = @prose.text.size
  end = at + unit.size
  if edit @prose.fragments.last() is some(last)
      and last.word == word
      and last.start >= stretch.start {
    last.end = end
  } else {
    @prose.fragments.push(Fragment { start: at, end, word, parent: stretch.parent, zone: @zone })
  }

  @has_open_word = true
  @has_apostrophe = false
  @gap = :space
}

fn Splitter.add_punctuation(edit self, char: Char, gap: Gap) {
  @end_word()
  @prose.text.push_char(char)
  @loosen(gap)
}

// Adds a space or a mark that no address goes on through, and takes back the words of one that ends
// here.
fn Splitter.add_break(edit self, char: Char, gap: Gap) {
  claim adds_none(@prose, old @prose) and not @has_open_word

  @end_word()
  if addresses.start_in(@prose.text[@last_break..]) is some(offset) {
    start = @last_break + offset
    @drop_words(@prose.words.partition_point(word => word.end <= start))
  }

  is_spare_space = char == ' ' and (@prose.text.is_empty() or @prose.text.ends_with(" "))
  if not is_spare_space { @prose.text.push_char(char) }
  @loosen(gap)
  @last_break = @prose.text.size
}

fn Splitter.loosen(edit self, gap: Gap) { @gap = @gap.or_looser(gap) }

fn Splitter.end_word(edit self) {
  claim adds_none(@prose, old @prose) and not @has_open_word

  if not @has_open_word { return }

  if @has_apostrophe { @loosen(:shift) }
  @has_open_word = false
  @has_apostrophe = false
  last = @prose.words.size - 1
  if not @prose.written(@prose.words[last]).chars.any(char => kind_of(char) == :letter) {
    @drop_words(last)
  }
}

// Takes back the words from `first` on, which turned out to be a number or an address.
fn Splitter.drop_words(edit self, first: Size) {
  claim adds_none(@prose, old @prose) and @has_open_word == old @has_open_word

  for word in @prose.words[first..] { @gap = @gap.or_looser(word.gap) }
  @loosen(:pause)
  @prose.words.truncate(first)
  while @prose.fragments.last() is some(last) and last.word >= first { _ = @prose.fragments.pop() }
}
