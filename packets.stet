// Packets, which a station can find without being told where they start or how long they are.

part of turbo

// The number of bytes that come before a packet's body.
pub const lead_in_size = lead_in.lead_in_size

// The number of bytes in a frame's packet.
pub fn packet_size(frame_size: FrameSize) -> Size {
  claim result == 3 * frame_size + 46

  lead_in_size + coded_size(frame_size)
}

// Returns the bytes to send to a Receiver: a lead-in, and then the bits that `encode` gives, in an
// order that spreads out a fade.
pub fn Encoder.encode_packet(self, frame: [u8]) -> List<u8> fails WrongSize {
  claim terminates
  claim fails == (frame.size != @frame_size)
  claim if succeeds {
    result.size == 3 * frame.size + 46
      and result[..32] == write_lead_in(frame.size)
      and scatter.is_body_of(result[32..], @encode(frame))
  }

  body = scatter.scatter(@encode(frame))
  concat([write_lead_in(@frame_size), body])
}
