// Adds tags to an article. This is the only code that builds the output.

// `at` is a position in the source.
pub data Insertion { at: Size, tag: List<u8> }

pub fn insert_all(source: [u8], insertions: [Insertion]) -> List<u8> {
  var output = List<u8>(), copied = 0
  for insertion in insertions {
    output.extend(source[copied..insertion.at])
    output.extend(insertion.tag)
    copied = insertion.at
  }

  output.extend(source[copied..])
  output
}
