// A simulated radio path, for the demo, the benchmark and the tests.

import random

import turbo

// What a BPSK demodulator reports for these bytes in white Gaussian noise. `snr_db` is the energy
// of each bit that's sent over the noise density (Es/N0).
pub fn transmit(bytes: [u8], snr_db: F64, edit rng: random.Rng) -> List<turbo.SoftBit> {
  deviation = deviation_at(snr_db)
  turbo.soft_bits(bytes).map(clean => {
    heard = F64(clean) * (1.0 + deviation * rng.normal())
    i8(heard.round().to_int_clamped(-128, 127))
  })
}

// The noise's standard deviation, where a clean bit is 1.
pub fn deviation_at(snr_db: F64) -> F64 { (0.5 / 10.0.pow(snr_db / 10.0)).sqrt() }

// What the demodulator reports while nobody is sending.
pub fn noise(bits: Size, deviation: F64, edit rng: random.Rng) -> List<turbo.SoftBit> {
  List.filled_by(bits, _ => i8((deviation * rng.normal()).round().to_int_clamped(-128, 127)))
}

// How many bits a receiver with no error correction would have got wrong.
pub fn count_wrong_bits(sent: [u8], heard: [turbo.SoftBit]) -> Size {
  require heard.size == 8 * sent.size

  var wrong: Size = 0
  for at, clean in turbo.soft_bits(sent) {
    if (clean > 0) != (heard[at] > 0) { wrong += 1 }
  }

  wrong
}
