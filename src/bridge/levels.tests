import /share/config { EndpointConfig, EndpointName }
import ./frames { Trace, TraceReply, trace_group }

fn port_with(intermediate_levels: [Level], endpoints: [(Level, Side)] = []) -> PortConfig {
  name = EndpointName { association: "acme", id: 1 }
  PortConfig {
    name: "1",
    address: 100,
    intermediate_levels,
    endpoints: endpoints.map(((level, faces)) => EndpointConfig { name, level, faces }),
  }
}

fn frame_at(level: Level) -> Frame { Frame(200, 300, level, :loopback(1)) }

const dropped = Crossing.handled(Handling {})

fn passed(frame: Frame) -> Crossing { :handled(Handling { onward: frame }) }

test "an intermediate point answers a loopback of its own level only" {
  port = port_with([4])
  side = each(Side.all)
  reply = Frame(300, 100, 4, :loopback_reply(1))
  higher = Frame(100, 300, 5, :loopback(1))
  expect cross(port, Map(), Frame(100, 300, 4, :loopback(1)), side) == :handled(Handling { reply })
  expect cross(port, Map(), Frame(100, 300, 3, :loopback(1)), side) == dropped
  expect cross(port, Map(), higher, side) == passed(higher)
  expect cross(port, Map(), frame_at(4), side) == passed(frame_at(4))
}

test "an intermediate point forwards higher levels and drops lower ones" {
  port = port_with([4])
  side = each(Side.all)
  higher = frame_at(each(5..=7))
  expect cross(port, Map(), higher, side) == passed(higher)
  expect cross(port, Map(), frame_at(each(0..4)), side) == dropped
}

test "an endpoint takes its own level and lower ones at its face, and drops them at its back" {
  faces = each(Side.all)
  port = port_with([], [(4, faces)])
  frame = frame_at(each(0..=4))
  expect cross(port, Map(), frame, faces) == :taken(0)
  expect cross(port, Map(), frame, faces.opposite()) == dropped
  expect cross(port, Map(), frame_at(5), faces) == passed(frame_at(5))
}

test "nested endpoints each get their own level, even below an intermediate point" {
  port = port_with([6], [(4, :wire), (1, :wire), (3, :fabric)])
  expect cross(port, Map(), frame_at(1), :wire) == :taken(1)
  expect cross(port, Map(), frame_at(2), :wire) == :taken(0)
  expect cross(port, Map(), frame_at(3), :fabric) == :taken(2)
  expect cross(port, Map(), frame_at(5), :wire) == dropped
}

test "a trace of the point's level goes on with one hop less, unless a higher point stops it" {
  request = Trace { id: 1, ttl: 9, origin: 300, target: 200 }
  frame = Frame(trace_group(4), 300, 4, :trace(request))
  onward = Frame(trace_group(4), 100, 4, :trace(Trace { ..request, ttl: 8 }))
  reply = Frame(300, 100, 4, :trace_reply(TraceReply { id: 1, ttl: 8, is_target: false }))
  side = each(Side.all)
  sides: Sides = Map.of_pairs([(200, side.opposite())])
  expect cross(port_with([4]), sides, frame, side) == :handled(Handling { onward, reply })
  expect cross(port_with([4, 6]), sides, frame, side) == :handled(Handling { reply })
  expect cross(port_with([4]), sides, frame, side.opposite()) == dropped
}
