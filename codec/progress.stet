// Decides when more rounds are unlikely to help. While decoding is getting somewhere, the decoders'
// advice to each other grows stronger. On a hopeless frame it levels off and wanders.

import ./interleaver { max_bits }
import ./window { Belief, advice }

// Short frames often wander for a few rounds and then come through. In simulations of 16-byte
// frames at -3 dB, waiting 4 rounds lost 0.4% of them, waiting 2 lost 0.7%, and never giving up
// 0.3%.
const patience = 4

pub type Progress {
  best_confidence: u32 = 0,
  idle_rounds: Size = 0,
  pub readonly confidences: ProofOnly<List<u32>> = proof_only([]),  // One for each round so far.
}
  claim @idle_rounds == @confidences.size - last_progress(@confidences)
  claim @best_confidence == confidence_after(@confidences, last_progress(@confidences))

pub fn Progress.new() -> Progress { Progress {} }

// A round makes progress if it beats the last round that did by more than 1 part in 64.
pub fn Progress.record_round(edit self, confidence: u32) {
  require not @has_stalled()
  claim @confidences == old @confidences + [confidence]

  @confidences = proof_only(@confidences + [confidence])
  if Int(confidence) * 64 > Int(@best_confidence) * 65 {
    @best_confidence = confidence
    @idle_rounds = 0
  } else {
    @idle_rounds += 1
  }
}

pub fn Progress.has_stalled(self) -> Bool {
  claim result == is_stalled(@confidences)

  @idle_rounds >= patience
}

// The total strength of the advice.
pub simd fn total_confidence(beliefs: [Belief]) -> u32 {
  require beliefs.size <= max_bits
  claim result == beliefs.sum(belief => Int(belief).floor_div(2).abs())

  var total: u32 = 0
  for belief in beliefs { total += advice(belief).abs() }
  total
}

// The rest is only for the proofs. It has NOTES.md's rule, with rounds numbered from 1.

pub spec fn is_stalled(confidences: [u32]) -> Bool {
  confidences.size - last_progress(confidences) >= 4
}

// The last round that made progress, or 0 if none has.
spec fn last_progress(confidences: [u32]) -> Int {
  claim 0 <= result <= confidences.size

  latest = confidences.last() else return 0
  before = last_progress(confidences[..confidences.size - 1])
  to_beat = confidence_after(confidences, before)
  if 64 * (Int(latest) - to_beat) > to_beat { confidences.size } else { before }
}

spec fn confidence_after(confidences: [u32], round: Int) -> Int {
  require 0 <= round <= confidences.size

  if round == 0 { 0 } else { confidences[round - 1] }
}

// A frame isn't given up while it's coming through. At a stall, none of the last four rounds is
// more than 1/64 above the best of those before them.
pub proof fn no_stall_while_gaining(confidences: [u32], best: u32) {
  require is_stalled(confidences)
  require every at in 0..confidences.size - 4 { confidences[at] <= best }
  claim every confidence in confidences { 64 * confidence <= 65 * best }
}
