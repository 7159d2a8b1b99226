import ./frames { Message, trace_group }

const here = 100
const origin = 1
const beyond = 2  // It has been heard from the fabric.
const behind = 3  // It has been heard from the wire.
const unheard = 4

fn from_wire(frame: Frame) -> Handling {
  process(here, Map.of_pairs([(beyond, Side.fabric), (behind, Side.wire)]), frame, :wire)
}

fn trace_to(target: Address, ttl: u8 = 9, from: Address = 50) -> Frame {
  Frame(trace_group(4), from, 4, :trace(Trace { id: 7, ttl, origin, target }))
}

fn reply(ttl: u8, is_target: Bool) -> Frame {
  Frame(origin, here, 4, :trace_reply(TraceReply { id: 7, ttl, is_target }))
}

test "a loopback for the point is answered and goes no further" {
  expect from_wire(Frame(here, origin, 4, :loopback(7)))
    == Handling { reply: Frame(origin, here, 4, :loopback_reply(7)) }
}

test "anything for another address but a trace is passed on unchanged" (message: Message) {
  frame = Frame(beyond, origin, 4, message)
  if message is not :trace(_) { expect from_wire(frame) == Handling { onward: frame } }
}

test "a trace is answered and passed on only if its target lies beyond the point" {
  expect from_wire(trace_to(beyond))
    == Handling { onward: trace_to(beyond, ttl: 8, from: here), reply: reply(8, false) }
  expect from_wire(trace_to(each(behind, unheard))) == Handling {}
}

test "a trace ends at its target, or when its TTL runs out" {
  expect from_wire(trace_to(here)) == Handling { reply: reply(8, true) }
  expect from_wire(trace_to(beyond, ttl: 1)) == Handling { reply: reply(0, false) }
  expect from_wire(trace_to(each(here, beyond), ttl: 0)) == Handling {}
}
