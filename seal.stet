// Ties a value's fields to the few calls that are allowed to set them.
//
// A module can always write its own types' fields. But only this module can make a Seal, so if a
// type claims that its seal matches its fields, code that writes them has to call `Seal.of`. A
// `claim never uses` can then say who may.

// Only proofs can read the state. None of it is kept at run time.
pub type Seal<State: Plain> { pub readonly state: ProofOnly<State> }

pub fn Seal.of(state: State) -> Seal<State> {
  claim result.state == state

  Seal { state: proof_only(state) }
}
