// Laws about several frames in a row. This file is only here for its proofs.

import ./core/director { Director, Survey }

// Once the hold is over, the interpreter is in the best position on one of the next two frames.
pub fn is_best_within_two_frames(
  edit director: Director,
  first: Survey,
  second: Survey,
) -> ProofOnly<Bool> {
  require director.frames_held >= director.min_hold_frames
  claim result

  on_first = director.advance(first)
  on_second = director.advance(second)
  proof_only(first.is_best(on_first) or second.is_best(on_second))
}
