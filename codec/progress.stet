// Decides when more rounds are unlikely to help. While decoding is getting somewhere, the decoders'
// advice to each other grows stronger, or reaches more bits. On a hopeless frame it levels off and
// wanders.

import ./interleaver { max_bits }
import ./window { Belief, advice }

// Short frames often wander for a few rounds and then come through.
const patience = 4

// The total strength of some advice, and the number of bits for which it isn't 0. Reach shows that
// a fade is being filled in, even where that's too faint to move the total.
pub data Confidence { strength: u32, reach: u32 }

pub type Progress {
  strength: Trend = Trend {},
  reach: Trend = Trend {},
  pub readonly confidences: ProofOnly<List<Confidence>> = proof_only([]),  // One for each round.
}
  claim @strength.values == strengths(@confidences) and @reach.values == reaches(@confidences)

pub fn Progress.new() -> Progress { Progress {} }

pub fn Progress.record_round(edit self, confidence: Confidence) {
  claim @confidences == old @confidences + [confidence]

  @confidences = proof_only(@confidences + [confidence])
  @strength.record(confidence.strength)
  @reach.record(confidence.reach)
}

pub fn Progress.has_stalled(self) -> Bool {
  claim result == is_stalled(@confidences)

  @strength.idle_rounds == patience and @reach.idle_rounds == patience
}

// How one measure has gone from round to round.
type Trend {
  to_beat: u32 = 0,
  idle_rounds: Size = 0,
  values: ProofOnly<List<u32>> = proof_only([]),
}
  claim @idle_rounds == min(@values.size - last_gain(@values), patience)
  claim @to_beat == value_after(@values, last_gain(@values))

// A round gains if it beats the last round that did by more than 1 part in 64.
fn Trend.record(edit self, value: u32) {
  claim @values == old @values + [value]

  @values = proof_only(@values + [value])
  if Int(value) * 64 > Int(@to_beat) * 65 {
    @to_beat = value
    @idle_rounds = 0
  } else if @idle_rounds < patience {
    @idle_rounds += 1
  }
}

pub simd fn total_confidence(beliefs: [Belief]) -> Confidence {
  require beliefs.size <= max_bits
  claim result.strength == beliefs.sum(belief => Int(belief).floor_div(2).abs())
  claim result.reach == beliefs.count(belief => Int(belief).floor_div(2) != 0)

  var strength: u32 = 0, reach: u32 = 0
  for belief in beliefs {
    strength += advice(belief).abs()
    reach += min(advice(belief).abs(), 1)
  }

  Confidence { strength, reach }
}

// The rest is only for the proofs. It has NOTES.md's rule, with rounds numbered from 1.

pub spec fn is_stalled(confidences: [Confidence]) -> Bool {
  is_level(strengths(confidences)) and is_level(reaches(confidences))
}

spec fn strengths(confidences: [Confidence]) -> [u32] { confidences.map(each => each.strength) }

spec fn reaches(confidences: [Confidence]) -> [u32] { confidences.map(each => each.reach) }

spec fn is_level(values: [u32]) -> Bool { values.size - last_gain(values) >= 4 }

// The last round that gained, or 0 if none has.
spec fn last_gain(values: [u32]) -> Int {
  claim 0 <= result <= values.size

  latest = values.last() else return 0
  before = last_gain(values[..values.size - 1])
  to_beat = value_after(values, before)
  if 64 * (Int(latest) - to_beat) > to_beat { values.size } else { before }
}

spec fn value_after(values: [u32], round: Int) -> Int {
  require 0 <= round <= values.size

  if round == 0 { 0 } else { values[round - 1] }
}

// A frame isn't given up while it's coming through. At a stall, none of the last four rounds is
// more than 1/64 above the best of those before them, in strength or in reach.
pub proof fn no_stall_while_gaining(confidences: [Confidence], best: Confidence) {
  require is_stalled(confidences)
  require every at in 0..confidences.size - 4 {
    confidences[at].strength <= best.strength and confidences[at].reach <= best.reach
  }

  claim every confidence in confidences {
    64 * confidence.strength <= 65 * best.strength and 64 * confidence.reach <= 65 * best.reach
  }
}
