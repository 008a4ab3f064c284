import codec
import crc
import turbo { Encoder, WrongSize }

test "a packet is a lead-in and a body" {
  packet = Encoder(12, 73).encode_packet("CQ de N0CALL")
  expect turbo.lead_in_size == 32
  expect 8 * packet.size == 256 + 400 and packet.size == turbo.packet_size(12)
}

test "a frame of another size makes no packet" {
  expect Encoder(3, 0).encode_packet("CQ") fails WrongSize { expected: 3, actual: 2 }
}

// These come from a separate encoder, written in Python. If they change, so has the format.
test "a packet's format on the air stays the same" {
  packet = Encoder(5, 73).encode_packet("CQ CQ")
  expect codec.hex(packet[..32])
    == "bf881a8632eb874dcb8d4d1bf073a2f8b56f0810775d08f58c4644ac99dda65e"
  expect codec.hex(packet[32..]) == "2367cc6713039b05a46c62aef1a933c8f111636b21da8668971c1f591d"

  longest = List.filled_by(8188, at => u8(at % 251))
  expect crc.crc32(0, Encoder(8188, 0xffff_ffff).encode_packet(longest)) == 0x46b25107
}
