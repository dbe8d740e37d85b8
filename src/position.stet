// Places in a text, as an editor shows them. Columns count characters.

pub type Position { offset: Size, pub readonly line: Int, pub readonly column: Int }

pub fn Position.start() -> Position { Position { offset: 0, line: 1, column: 1 } }

// Returns the position of a later byte. Going on from the last one keeps a long list quick.
pub fn Position.advanced_to(self, text: [u8], offset: Size) -> Position {
  var line = @line, column = @column
  for byte in text[@offset..offset] {
    if byte == '\n' {
      line += 1
      column = 1
    } else if (byte & 0xc0) != 0x80 {
      column += 1
    }
  }

  Position { offset, line, column }
}

pub Position is Shown {
  fn text(self) -> Text { "{@line}:{@column}" }
}

expect "{Position.start().advanced_to("a\r\nāb c", 7)}" == "2:4"
expect "{Position.start().advanced_to("a\nb\ncd", 2).advanced_to("a\nb\ncd", 5)}" == "3:2"
