// Adds and replaces tags in an article. This is the only code that builds the output.

// `at` is a position in the source.
pub data Insertion { at: Size, tag: List<u8> }

// Takes the insertions out of `output`, which stands for `size` bytes of the source. It's none if a
// tag isn't where it should be.
pub spec fn without(output: [u8], insertions: [Insertion], size: Int) -> [u8]? {
  last = insertions.last() else return output
  tag_end = output.size - (size - last.at)
  tag_start = tag_end - last.tag.size
  if not (0 <= tag_start and tag_end <= output.size) { return none }
  if output[tag_start..tag_end] != last.tag { return none }
  without(output[..tag_start] + output[tag_end..], insertions[..insertions.size - 1], size)
}

pub fn insert_all(source: [u8], insertions: [Insertion]) -> List<u8> {
  // Taking the new tags out again gives back every byte of the source.
  claim without(result, insertions, source.size) == some(source)

  var output = List<u8>(), copied = 0
  for done, insertion in insertions {
    // If the rest were copied now, taking out the tags so far would give the source.
    invariant without(output + source[copied..], insertions[..done], source.size) == some(source)

    output.extend(source[copied..insertion.at])
    output.extend(insertion.tag)
    copied = insertion.at
  }

  output.extend(source[copied..])
  output
}

// `tag` takes the place of the source from `start` to `end`. Either may be empty.
pub data Replacement { start: Size, end: Size, tag: List<u8> }

// The source up to `end`, in which all the bytes that no replacement covers are kept.
spec fn replaced(source: [u8], replacements: [Replacement], end: Int) -> [u8]? {
  last = replacements.last() else return source.slice(0, end)
  before = try replaced(source, replacements[..replacements.size - 1], last.start)
  before + last.tag + (try source.slice(last.end, end))
}

pub fn replace_all(source: [u8], replacements: [Replacement]) -> List<u8> {
  claim replaced(source, replacements, source.size) == some(result)

  var output = List<u8>(), copied = 0
  for done, replacement in replacements {
    invariant every end in copied..source.size + 1 {
      replaced(source, replacements[..done], end) == some(output + source[copied..end])
    }

    output.extend(source[copied..replacement.start])
    output.extend(replacement.tag)
    copied = replacement.end
  }

  output.extend(source[copied..])
  output
}
