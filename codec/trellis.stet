// The convolutional code that's applied to a block twice. It's the 8-state recursive code of UMTS
// and LTE, with feedback 1 + D^2 + D^3 and parity 1 + D + D^3.

pub const state_count = 8

// After this many steps, the encoder can be back in state 0 from any state.
pub const tail_steps = 3

// The shift register, with its newest bit highest.
pub type State = Int where 0 <= it < state_count
pub type Bit = Int where 0 <= it <= 1

pub inline fn next_state(state: State, input: Bit) -> State {
  ((input ^ feedback(state)) << 2) | (state >> 1)
}

// The state from which `input` leads to this one.
pub inline fn previous_state(state: State, input: Bit) -> State {
  claim next_state(result, input) == state

  ((state & 3) << 1) | (((state >> 2) ^ state ^ input) & 1)
}

pub inline fn parity_bit(state: State, input: Bit) -> Bit {
  input ^ feedback(state) ^ (state >> 2) ^ (state & 1)
}

inline fn feedback(state: State) -> Bit { (state ^ (state >> 1)) & 1 }

// Replaces each bit with its parity bit, and returns the tail that brings the encoder back to
// state 0. From its top, the tail has three pairs of an input and a parity bit, and then two zeros.
pub fn encode_in_place(edit bytes: [u8]) -> u8 {
  var state: State = 0
  for edit byte in bytes {
    step = byte_steps[state * 256 + byte]
    byte = step.parity
    state = step.state
  }

  var tail = 0
  for step in 0..tail_steps {
    input = feedback(state)
    tail |= (2 * input + parity_bit(state, input)) << (6 - 2 * step)
    state = next_state(state, input)
  }

  u8(tail)
}

// What eight steps do, for each state and each byte of input.
type ByteStep { state: u8, parity: u8 } where state < state_count

const byte_steps = List.filled_by(state_count * 256, at => byte_step(at / 256, u8(at % 256)))

fn byte_step(start: State, byte: u8) -> ByteStep {
  var state = start, parity = 0
  for shift in reverse 0..8 {
    input = (Int(byte) >> shift) & 1
    parity |= parity_bit(state, input) << shift
    state = next_state(state, input)
  }

  ByteStep { state: u8(state), parity: u8(parity) }
}
