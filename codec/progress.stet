// Decides when more rounds are unlikely to help. While decoding is getting somewhere, the decoders'
// advice to each other grows stronger. On a hopeless frame it levels off and wanders.

import ./interleaver { max_bits }
import ./window { Belief, advice }

// Short frames often wander for a few rounds and then come through. In simulations of 16-byte
// frames at -3 dB, waiting 4 rounds lost 0.4% of them, waiting 2 lost 0.7%, and never giving up
// 0.3%.
const patience = 4

pub type Progress { best_confidence: u32 = 0, idle_rounds: Size = 0 }

pub fn Progress.new() -> Progress { Progress {} }

// A round makes progress if it beats the last round that did by more than 1 part in 64.
pub fn Progress.record_round(edit self, confidence: u32) {
  require not @has_stalled()

  if Int(confidence) * 64 > Int(@best_confidence) * 65 {
    self = Progress { best_confidence: confidence }
  } else {
    @idle_rounds += 1
  }
}

pub fn Progress.has_stalled(self) -> Bool { @idle_rounds >= patience }

// The total strength of the advice.
pub simd fn total_confidence(beliefs: [Belief]) -> u32 {
  require beliefs.size <= max_bits

  var total: u32 = 0
  for belief in beliefs { total += advice(belief).abs() }
  total
}
