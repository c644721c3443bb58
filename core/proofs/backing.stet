// Facts about adding up the counts for parts of an outline.

part of backing

pub proof fn counts_are_within_a_frame(contrast: Contrast, edges: [Edge], min_contrast: Int) {
  require contrast.counts(edges, min_contrast), edges.size <= max_side * max_side
  claim contrast.is_within_a_frame()

  prove every at in 0..backing_count { contrast.unclear[Int(Backing.all[at])] <= edges.size }
}

pub proof fn counts_add_up(
  sum: Contrast,
  first: Contrast,
  second: Contrast,
  first_edges: [Edge],
  second_edges: [Edge],
  min_contrast: Int,
) {
  require first.counts(first_edges, min_contrast), second.counts(second_edges, min_contrast)
  require sum.outline == first.outline + second.outline
  require every at in 0..backing_count { sum.unclear[at] == first.unclear[at] + second.unclear[at] }
  claim sum.counts(first_edges + second_edges, min_contrast)
}
