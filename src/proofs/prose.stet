// Terms for the proof that each fragment stays within the stretch that it came from.
part of prose

// The fragment at `at` was there before, and its word has the same language.
spec fn is_kept(at: Int, article: Prose, before: Prose) -> Bool {
  article.fragments.get(at) is some(fragment)
    and before.fragments.get(at) == fragment
    and scope_of(fragment, article) == scope_of(fragment, before)
}

spec fn adds_only_in(stretch: Stretch, article: Prose, before: Prose) -> Bool {
  every at, fragment in article.fragments {
    is_kept(at, article, before) or lies_in(fragment, stretch, article)
  }
}

spec fn adds_none(article: Prose, before: Prose) -> Bool {
  every at in 0..article.fragments.size { is_kept(at, article, before) }
}

spec fn are_before(fragments: [Fragment], stretch: Stretch) -> Bool {
  every fragment in fragments { fragment.start < stretch.start }
}
