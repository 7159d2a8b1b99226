import codec

fn sample() -> Frame {
  check = Continuity {
    association: "acme",
    sender: 258,
    interval: :every_second,
    sequence: 9,
    has_defect: true,
  }

  Frame(continuity_group(5), 0x0200_0000_0001, 5, :continuity(check))
}

test "a continuity check has the standard's layout" {
  header = "0180c2000035" + "020000000001" + "8902" + "a0018446"
  association = "010204" + "61636d65" + "00".repeat(41)
  expect codec.hex(sample().bytes) == header + "00000009" + "0102" + association + "00".repeat(17)
}

test "a trace has the standard's layout, and is padded to Ethernet's minimum" {
  request = Trace { id: 7, ttl: 64, origin: 0x0200_0000_0001, target: 0x0200_0000_0002 }
  frame = Frame(trace_group(2), request.origin, 2, :trace(request))
  header = "0180c200003a" + "020000000001" + "8902" + "40058011"
  fields = "00000007" + "40" + "020000000001" + "020000000002"
  expect codec.hex(frame.bytes) == header + fields + "00".repeat(25)
}

test "every frame reads back as it was written" (
  to: Address,
  from: Address,
  level: Level,
  message: Message,
) {
  frame = Frame(to, from, level, message)
  expect Frame.read(frame.bytes) == frame
  expect frame.message() == message
}

test "another protocol, or less than a header, isn't a frame" {
  var bytes = copy sample().bytes
  expect Frame.read(bytes[..each(0..15)]) is none
  bytes[12] = 0x08
  expect Frame.read(bytes) is none
}

test "a frame that's cut off in its fields has no message" {
  expect Frame.read(sample().bytes[..each(15..88)]) is some(frame) and frame.message() is none
}

test "a frame with a wrong opcode, interval, endpoint id or name has no message" {
  var bytes = copy sample().bytes
  (at, byte) = each((15, 33), (16, 0), (22, 0x20), (26, 0), (26, 46))
  bytes[at] = u8(byte)
  expect Frame.read(bytes) is some(frame) and frame.message() is none and frame.bytes == bytes
}

test "no damage to a frame panics the reader" (message: Message, at: u8, byte: u8) {
  var bytes = copy Frame(1, 2, 3, message).bytes
  bytes[Int(at) % bytes.size] = byte
  if Frame.read(bytes)?.message() is some(damaged) {
    expect Frame(1, 2, 3, damaged).message() == damaged
  }
}
