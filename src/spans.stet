// Chooses where new tags go, so that each run has few of them and none crosses an existing tag.
import ./context { Verdict }
import ./prose { Fragment }

// A new tag around the fragments from `first` to `last`, inclusive.
pub data Span { first: Size, last: Size, verdict: Verdict }

// The span opens and closes directly inside one element, holds no fence, and holds only fragments
// that have its verdict. So it holds none that already has a language.
spec fn fits(span: Span, fragments: [Fragment], verdicts: [Verdict?]) -> Bool {
  span.first <= span.last < fragments.size
    and span.last < verdicts.size
    and fragments[span.first].parent == fragments[span.last].parent
    and every at in span.first..span.last + 1 {
      verdicts[at] == some(span.verdict) and fragments[at].zone == fragments[span.first].zone
    }
}

pub spec fn are_in_order(spans: [Span]) -> Bool {
  every at in 1..spans.size { spans[at - 1].last < spans[at].first }
}

pub spec fn is_covered(at: Int, spans: [Span]) -> Bool {
  any span in spans { span.first <= at <= span.last }
}

// `verdicts` has one for each fragment, which is none if the fragment already has a language.
pub fn plan(fragments: [Fragment], verdicts: [Verdict?]) -> List<Span> {
  require verdicts.size == fragments.size

  claim every span in result { fits(span, fragments, verdicts) }
  claim are_in_order(result)
  claim every at in 0..fragments.size {
    if verdicts[at] is not none { is_covered(at, result) }
  }

  var spans = List<Span>(), first = 0
  while first < fragments.size {
    invariant every span in spans { fits(span, fragments, verdicts) and span.last < first }

    var end = first + 1
    while end < fragments.size
        and verdicts[end] == verdicts[first]
        and fragments[end].zone == fragments[first].zone {
      invariant every at in first..end {
        verdicts[at] == verdicts[first] and fragments[at].zone == fragments[first].zone
      }

      end += 1
    }

    if verdicts[first] is some(verdict) { spans.append(cover_run(fragments, first, end, verdict)) }
    first = end
  }

  spans
}

// A span that begins and ends directly inside the same element holds whole elements only. So each
// one reaches to the run's last fragment that has the same parent as its first.
fn cover_run(fragments: [Fragment], start: Size, end: Size, verdict: Verdict) -> List<Span> {
  require start <= end <= fragments.size

  claim every span in result {
    is_inside_run(span, fragments, start, end) and span.verdict == verdict
  }

  claim are_in_order(result)
  claim every at in start..end { is_covered(at, result) }

  var last_in_parent = Map<Int, Size>()
  for at in start..end {
    invariant every parent, last in last_in_parent {
      start <= last < at and fragments[last].parent == parent
    }

    invariant every seen in start..at {
      last_in_parent.get(fragments[seen].parent) is some(last) and last >= seen
    }

    last_in_parent[fragments[at].parent] = at
  }

  var spans = List<Span>(), first = start
  while first < end {
    invariant start <= first <= end and are_in_order(spans)
    invariant every at in start..first { is_covered(at, spans) }

    last = last_in_parent.get(fragments[first].parent) else panic("each parent was recorded")
    spans.push(Span { first, last, verdict })
    first = last + 1
  }

  spans
}

spec fn is_inside_run(span: Span, fragments: [Fragment], start: Int, end: Int) -> Bool {
  start <= span.first <= span.last < min(end, fragments.size)
    and fragments[span.first].parent == fragments[span.last].parent
}
