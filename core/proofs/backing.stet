// Why the counts for the parts of an outline can be added up without overflow, and what the
// dimmer's waits say of its history.

part of backing

pub proof fn counts_are_within_a_frame(contrast: Contrast, edges: [Edge], min_contrast: Int) {
  require contrast.counts(edges, min_contrast), edges.size <= max_side * max_side
  claim contrast.is_within_a_frame()
}

// A wait starts as the whole hold after the latest frame on which the backing was unclear, and has
// gone down by one for each frame since.
spec fn is_wait_for(backing: Backing, wait: Int, history: [Contrast], hold_frames: Int) -> Bool {
  unclear_at = history.size - 1 - hold_frames + wait
  (every at in max(unclear_at + 1, 0)..history.size { history[at].is_clear_with(backing) })
    and (wait == 0
      or (0 <= unclear_at < history.size and not history[unclear_at].is_clear_with(backing)))
}
