// A simulated radio path, for the demo, the benchmarks and the tests.

import random

import turbo

// What a BPSK demodulator reports for these bytes in white Gaussian noise. `snr_db` is the energy
// of each bit that's sent over the noise density (Es/N0).
pub fn transmit(bytes: [u8], snr_db: F64, edit rng: random.Rng) -> List<turbo.SoftBit> {
  deviation = deviation_at(snr_db)
  turbo.soft_bits(bytes).map(clean => {
    heard = F64(clean) * (1.0 + deviation * rng.normal())
    i8(heard.round().to_int_clamped(-128, 127))
  })
}

// The noise's standard deviation, where a clean bit is 1.
pub fn deviation_at(snr_db: F64) -> F64 { (0.5 / 10.0.pow(snr_db / 10.0)).sqrt() }

// What the demodulator reports while nobody is sending.
pub fn noise(bits: Size, deviation: F64, edit rng: random.Rng) -> List<turbo.SoftBit> {
  List.filled_by(bits, _ => i8((deviation * rng.normal()).round().to_int_clamped(-128, 127)))
}

// The noise that `transmit` adds, with no signal under it.
pub fn path_noise(bits: Size, snr_db: F64, edit rng: random.Rng) -> List<turbo.SoftBit> {
  noise(bits, 32.0 * deviation_at(snr_db), edit rng)
}

// Leaves just the signs, like a modem that can't say how sure it is.
pub fn harden(edit soft: [turbo.SoftBit]) {
  for edit bit in soft {
    bit = if bit > 0 { 32 } else { -32 }
  }
}

// What's heard in place of the signal. Random signs are a static crash at a strength of 127, and
// silence at 0.
pub type Disturbance = random_signs(i8) | path_noise(F64)

// Replaces one run of this many bits, at a random place.
pub fn disturb(edit soft: [turbo.SoftBit], bits: Size, kind: Disturbance, edit rng: random.Rng) {
  start = rng.between(0, soft.size - bits)
  heard = match kind {
    :random_signs(strength) => {
      List.filled_by(bits, _ => if rng.below(2) == 0 { strength } else { -strength })
    }
    :path_noise(snr_db) => path_noise(bits, snr_db, edit rng)
  }

  soft[start..start + bits].copy_from(heard)
}

// How many bits a receiver with no error correction would have got wrong.
pub fn count_wrong_bits(sent: [u8], heard: [turbo.SoftBit]) -> Size {
  require heard.size == 8 * sent.size

  var wrong: Size = 0
  for at, clean in turbo.soft_bits(sent) {
    if (clean > 0) != (heard[at] > 0) { wrong += 1 }
  }

  wrong
}
