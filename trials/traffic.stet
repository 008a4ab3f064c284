// Streams of packets on a simulated path, for the benchmarks and the tests.

import random
import turbo { Encoder, Receiver, Report, SoftBit }

import ../demo/channel

// A stream, with the frame of each packet in it by that packet's position.
pub data Traffic { soft: List<SoftBit> = [], frames: Map<u64, List<u8>> = Map() }

// Adds a packet right after the last one.
pub fn Traffic.send(
  edit self,
  encoder: Encoder,
  frame: [u8],
  snr_db: F64,
  edit rng: random.Rng,
  is_inverted: Bool = false,
) {
  packet = encoder.encode_packet(frame).map(byte => if is_inverted { ~byte } else { byte })
  @frames[u64(@soft.size)] = frame
  @soft += channel.transmit(packet, snr_db, edit rng)
}

// Adds a gap of the path's noise, and then a packet that's inverted half of the time.
pub fn Traffic.send_at_random(
  edit self,
  encoder: Encoder,
  frame: [u8],
  snr_db: F64,
  edit rng: random.Rng,
) {
  @soft += channel.path_noise(rng.below(500), snr_db, edit rng)
  is_inverted = rng.below(2) == 1
  @send(encoder, frame, snr_db, edit rng, is_inverted)
}

// Gives a receiver the rest of a stream, and ends it.
pub fn listen_to_end(edit receiver: Receiver, soft: [SoftBit]) -> List<Report> {
  reports = receiver.listen(soft)
  reports + receiver.end_stream()
}
