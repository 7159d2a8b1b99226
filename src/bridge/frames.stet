// CFM frames, as clause 21 of IEEE 802.1ag lays them out on untagged Ethernet.
import cursor { Cursor }
import /share/cfm { Address, Association, EndpointId, Interval, Level, ProbeId }

const ether_type: u16 = 0x8902
const min_frame_bytes = 60
const association_field_bytes = 48
const level_offset = 14

// A frame keeps its bytes, so that forwarding it changes nothing, not even a part that this bridge
// doesn't understand. Only a point that processes it reads the message.
pub type Frame {
  pub readonly to: Address,
  pub readonly from: Address,
  pub readonly level: Level,
  pub readonly bytes: List<u8>,
}
  // The level that a port judges it by is the one that's on the wire.
  claim @bytes.size > level_offset and @level == Int(@bytes[level_offset] >> 5)

pub Frame is Equal

pub type Message =
  | continuity(Continuity)
  | loopback(ProbeId)
  | loopback_reply(ProbeId)
  | trace(Trace)
  | trace_reply(TraceReply)

// `has_defect` is the standard's remote defect indication, or RDI.
pub data Continuity {
  association: Association,
  sender: EndpointId,
  interval: Interval,
  sequence: u32,
  has_defect: Bool,
}

pub data Trace { id: ProbeId, ttl: u8, origin: Address, target: Address }
pub data TraceReply { id: ProbeId, ttl: u8, is_target: Bool }

data Unreadable {}

// The multicast addresses of a level's continuity checks, and of its traces.
pub fn continuity_group(level: Level) -> Address { 0x0180_c200_0030 + level }
pub fn trace_group(level: Level) -> Address { 0x0180_c200_0038 + level }

table opcode(message: Message) -> u8 {
  :continuity(_)     => 1
  :loopback_reply(_) => 2
  :loopback(_)       => 3
  :trace_reply(_)    => 4
  :trace(_)          => 5
}

pub fn Frame.new(to: Address, from: Address, level: Level, message: Message) -> Frame {
  claim result.to == to and result.from == from and result.level == level

  var fields = List<u8>()
  flags = put_fields(edit fields, message)

  var bytes = List<u8>()
  put_address(edit bytes, to)
  put_address(edit bytes, from)
  bytes.put_be16(ether_type)
  bytes.extend([u8(level << 5), opcode(message), flags, u8(fields.size)])
  bytes.extend(fields)
  bytes.push(0)  // The End TLV.
  bytes.grow_to(min_frame_bytes, 0)
  Frame { to, from, level, bytes }
}

// Writes what comes between the common header and the first TLV, and returns the header's flags.
fn put_fields(edit out: List<u8>, message: Message) -> u8 {
  match message {
    :continuity(check) => {
      out.put_be32(check.sequence)
      out.put_be16(u16(check.sender))
      put_association(edit out, check.association)
      out.grow_by(16, 0)  // ITU-T Y.1731's counters, which aren't used.
      if check.has_defect { 0x80 | check.interval.code } else { check.interval.code }
    }
    :loopback(id) | :loopback_reply(id) => {
      out.put_be32(id)
      0
    }
    :trace(request) => {
      out.put_be32(request.id)
      out.push(request.ttl)
      put_address(edit out, request.origin)
      put_address(edit out, request.target)
      0x80  // UseFDBonly.
    }
    :trace_reply(reply) => {
      out.put_be32(reply.id)
      out.push(reply.ttl)

      // The relay action is RlyHit or RlyFDB, and the flags add FwdYes to the latter.
      out.push(if reply.is_target { 1 } else { 2 })
      if reply.is_target { 0x80 } else { 0xc0 }
    }
  }
}

fn put_address(edit out: List<u8>, address: Address) { out.extend(u64(address).be_bytes()[2..]) }

// Format 1 says that the domain has no name, and format 2 that the association's is a string.
fn put_association(edit out: List<u8>, name: Association) {
  end = out.size + association_field_bytes
  out.extend([1, 2, u8(name.size)])
  out.extend(name)
  out.grow_to(end, 0)
}

// Returns none unless the bytes begin as a CFM frame does.
pub fn Frame.read(bytes: [u8]) -> Frame? {
  claim (result is not none) == (bytes.size > level_offset and bytes.be16(12) == ether_type)
  claim if result is some(frame) { frame.bytes == bytes }

  var input = cursor.new(bytes)
  {
    to = read_address(edit input)
    from = read_address(edit input)
    if input.be16() != ether_type { return none }
    Frame { to, from, level: Int(input.u8() >> 5), bytes }
  } catch cursor.Error(_) {
    none
  }
}

// Returns none if the message is damaged, or of a kind that this bridge doesn't know.
pub fn Frame.message(self) -> Message? {
  read_message(@bytes) catch _ { none }
}

fn read_message(bytes: [u8]) -> Message {
  var input = cursor.new(bytes)
  _ = input.bytes(level_offset + 1)
  code = input.u8()
  flags = input.u8()
  fields_size = input.u8()
  var fields = cursor.new(input.bytes(fields_size))
  match code {
    1 => :continuity(read_continuity(edit fields, flags))
    2 => :loopback_reply(fields.be32())
    3 => :loopback(fields.be32())
    4 => :trace_reply(read_trace_reply(edit fields))
    5 => :trace(read_trace(edit fields))
    else => fail Unreadable {}
  }
}

fn read_address(edit input: Cursor) -> Address { input.be_uint(6) }

fn read_continuity(edit input: Cursor, flags: u8) -> Continuity {
  interval = Interval.all.first_where(each => each.code == flags & 7) else fail Unreadable {}
  sequence = input.be32()
  sender = EndpointId.of(input.be16()) else fail Unreadable {}

  var field = cursor.new(input.bytes(association_field_bytes))
  if field.be16() != 0x0102 { fail Unreadable {} }
  name_size = field.u8()
  name = field.bytes(name_size).utf8() else fail Unreadable {}
  association = Association.of(name) else fail Unreadable {}

  Continuity { association, sender, interval, sequence, has_defect: flags >= 0x80 }
}

fn read_trace(edit input: Cursor) -> Trace {
  id = input.be32()
  ttl = input.u8()
  origin = read_address(edit input)
  Trace { id, ttl, origin, target: read_address(edit input) }
}

fn read_trace_reply(edit input: Cursor) -> TraceReply {
  id = input.be32()
  ttl = input.u8()
  TraceReply { id, ttl, is_target: input.u8() == 1 }
}
