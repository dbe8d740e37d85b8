// Chooses where new tags go, so that each run has few of them and none crosses an existing tag.
import ./context { Verdict }
import ./prose { Fragment }

// A new tag around the fragments from `first` to `last`, inclusive.
pub data Span { first: Size, last: Size, verdict: Verdict }

// `verdicts` has one for each fragment, which is none if the fragment already has a language.
pub fn plan(fragments: [Fragment], verdicts: [Verdict?]) -> List<Span> {
  require verdicts.size == fragments.size

  var spans = List<Span>(), first = 0
  while first < fragments.size {
    var end = first + 1
    while end < fragments.size
        and verdicts[end] == verdicts[first]
        and fragments[end].zone == fragments[first].zone {
      end += 1
    }

    if verdicts[first] is some(verdict) { cover_run(edit spans, fragments, first, end, verdict) }
    first = end
  }

  spans
}

// A span that begins and ends directly inside the same element holds whole elements only. So each
// one reaches to the run's last fragment that has the same parent as its first.
fn cover_run(
  edit spans: List<Span>,
  fragments: [Fragment],
  start: Size,
  end: Size,
  verdict: Verdict,
) {
  var last_in_parent = Map<Int, Size>()
  for at in start..end { last_in_parent[fragments[at].parent] = at }

  var first = start
  while first < end {
    last = last_in_parent.get(fragments[first].parent) else panic("each parent was recorded")
    spans.push(Span { first, last, verdict })
    first = last + 1
  }
}
