// The convolutional code that's applied to a block twice. It's the 8-state recursive code of UMTS
// and LTE, with feedback 1 + D^2 + D^3 and parity 1 + D + D^3.

import ./layout { bit_at, bit_of, bits_of }

pub const state_count = 8

// After this many steps, the encoder can be back in state 0 from any state.
pub const tail_steps = 3

// The shift register, with its newest bit highest.
pub type State = Int where 0 <= it < state_count
pub type Bit = Int where 0 <= it <= 1

pub inline fn next_state(state: State, input: Bit) -> State {
  ((input ^ feedback(state)) << 2) | (state >> 1)
}

// The state from which `input` leads to this one.
pub inline fn previous_state(state: State, input: Bit) -> State {
  claim next_state(result, input) == state

  ((state & 3) << 1) | (((state >> 2) ^ state ^ input) & 1)
}

pub inline fn parity_bit(state: State, input: Bit) -> Bit {
  input ^ feedback(state) ^ (state >> 2) ^ (state & 1)
}

inline fn feedback(state: State) -> Bit { (state ^ (state >> 1)) & 1 }

// Replaces each bit with its parity bit, and returns the tail that brings the encoder back to
// state 0. From its top, the tail has three pairs of an input and a parity bit, and then two zeros.
pub fn encode_in_place(edit bytes: [u8]) -> u8 {
  spec inputs = bits_of(old bytes)

  claim is_encoding_of(bytes + [result], inputs)

  var state: State = 0
  for at in 0..bytes.size {
    // The table keeps in step with the shift register.
    invariant state == register(inputs, 8 * at)

    step = byte_steps.from(state, bytes[at])
    proof eight_steps(old bytes, at, state, step)
    bytes[at] = step.parity
    state = step.state
  }

  var tail = 0
  for step in 0..tail_steps {
    invariant state == register(inputs, inputs.size + step)
    invariant tail == tail_after(inputs, step)

    input = feedback(state)
    prove input == input_at(inputs, inputs.size + step)
    prove parity_bit(state, input) == parity_at(inputs, inputs.size + step)
    tail |= (2 * input + parity_bit(state, input)) << (6 - 2 * step)
    state = next_state(state, input)
  }

  u8(tail)
}

// What eight steps do, for each state and each byte of input.
type ByteStep { state: u8, parity: u8 } where state < state_count

type ByteSteps { steps: List<ByteStep> } where steps.size == state_count * 256
  claim every at, step in @steps { is_byte_step(step, at / 256, u8(at % 256)) }

const byte_steps = ByteSteps.new()

fn ByteSteps.new() -> ByteSteps {
  ByteSteps { steps: List.filled_by(state_count * 256, at => byte_step(at / 256, u8(at % 256))) }
}

inline fn ByteSteps.from(self, start: State, byte: u8) -> ByteStep {
  claim is_byte_step(result, start, byte)

  @steps[start * 256 + byte]
}

fn byte_step(start: State, byte: u8) -> ByteStep {
  claim is_byte_step(result, start, byte)

  var state = start, parity = 0
  for shift in reverse 0..8 {
    input = (Int(byte) >> shift) & 1
    parity |= parity_bit(state, input) << shift
    state = next_state(state, input)
  }

  ByteStep { state: u8(state), parity: u8(parity) }
}

// The rest is only for the proofs. It gives the code by its two polynomials, and shares nothing
// with the encoder.

// The bit that enters the shift register at a step: the input, divided by 1 + D^2 + D^3. Only zeros
// enter before the block and after it, so the encoder starts and ends in state 0.
spec fn entering(inputs: [Int], step: Int) -> Int {
  claim 0 <= result <= 1

  if not (0 <= step < inputs.size) { return 0 }
  (inputs[step] + entering(inputs, step - 2) + entering(inputs, step - 3)).floor_mod(2)
}

// What entered, times 1 + D + D^3.
pub spec fn parity_at(inputs: [Int], step: Int) -> Bit {
  (entering(inputs, step) + entering(inputs, step - 1) + entering(inputs, step - 3)) % 2
}

// What entered, times 1 + D^2 + D^3. That's the block again, and then the tail's inputs.
pub spec fn input_at(inputs: [Int], step: Int) -> Bit {
  (entering(inputs, step) + entering(inputs, step - 2) + entering(inputs, step - 3)) % 2
}

// Whether `coded` has a parity bit for each input bit, and then the tail.
pub spec fn is_encoding_of(coded: [u8], inputs: [Int]) -> Bool {
  8 * coded.size == inputs.size + 8
    and (every step in 0..inputs.size { bit_at(coded, step) == parity_at(inputs, step) })
    and coded[coded.size - 1] == tail_after(inputs, 3)
}

spec fn tail_after(inputs: [Int], steps: Int) -> Int {
  (if steps > 0 { 64 * tail_pair(inputs, inputs.size) } else { 0 })
    + (if steps > 1 { 16 * tail_pair(inputs, inputs.size + 1) } else { 0 })
    + (if steps > 2 { 4 * tail_pair(inputs, inputs.size + 2) } else { 0 })
}

spec fn tail_pair(inputs: [Int], step: Int) -> Int {
  2 * input_at(inputs, step) + parity_at(inputs, step)
}

// The state before a step.
pub spec fn register(inputs: [Int], step: Int) -> State {
  4 * entering(inputs, step - 1) + 2 * entering(inputs, step - 2) + entering(inputs, step - 3)
}

spec fn is_parity_byte(byte: u8, inputs: [Int], at: Int) -> Bool {
  every k in 0..8 { bit_of(byte, k) == parity_at(inputs, 8 * at + k) }
}

spec fn state_after(start: State, byte: u8, steps: Int) -> State {
  require 0 <= steps <= 8

  if steps == 0 { return start }
  next_state(state_after(start, byte, steps - 1), bit_of(byte, steps - 1))
}

spec fn is_byte_step(step: ByteStep, start: State, byte: u8) -> Bool {
  opaque

  step.state == state_after(start, byte, 8) and every k in 0..8 {
    bit_of(step.parity, k) == parity_bit(state_after(start, byte, k), bit_of(byte, k))
  }
}

proof fn one_step(inputs: [Int], step: Int, state: State, input: Bit) {
  require 0 <= step < inputs.size, state == register(inputs, step), input == inputs[step]
  claim next_state(state, input) == register(inputs, step + 1)
  claim parity_bit(state, input) == parity_at(inputs, step)
}

proof fn some_steps(bytes: [u8], at: Int, start: State, steps: Int) {
  require 0 <= at < bytes.size, start == register(bits_of(bytes), 8 * at), 0 <= steps <= 8
  claim state_after(start, bytes[at], steps) == register(bits_of(bytes), 8 * at + steps)

  if steps > 0 {
    some_steps(bytes, at, start, steps - 1)
    one_step(
      bits_of(bytes),
      8 * at + steps - 1,
      state_after(start, bytes[at], steps - 1),
      bit_of(bytes[at], steps - 1),
    )
  }
}

proof fn eight_steps(bytes: [u8], at: Int, start: State, step: ByteStep) {
  require 0 <= at < bytes.size, start == register(bits_of(bytes), 8 * at)
  require is_byte_step(step, start, bytes[at])
  claim step.state == register(bits_of(bytes), 8 * at + 8)
  claim is_parity_byte(step.parity, bits_of(bytes), at)

  some_steps(bytes, at, start, 8)
  prove every k in 0..8 {
    bit_of(step.parity, k) == parity_at(bits_of(bytes), 8 * at + k)
  } by {
    one_step(bits_of(bytes), 8 * at + k, state_after(start, bytes[at], k), bit_of(bytes[at], k))
  }
}
