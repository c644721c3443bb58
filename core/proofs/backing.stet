// Why the counts for the parts of an outline can be added up without overflow.

part of backing

pub proof fn counts_are_within_a_frame(contrast: Contrast, edges: [Edge], min_contrast: Int) {
  require contrast.counts(edges, min_contrast), edges.size <= max_side * max_side
  claim contrast.is_within_a_frame()
}
