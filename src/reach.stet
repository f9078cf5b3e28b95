// Marks the places that the proofs show a run never gets to.

// A panic that each caller has to prove that it never gets to.
pub fn out_of_reach(why: Str) -> never {
  proved require false

  panic("{why}")
}
