import /share/cfm { EndpointId, Level }
import /share/config { EndpointConfig, EndpointName }
import ./frames { Continuity, Message, TraceReply }

fn acme(id: EndpointId) -> EndpointName { EndpointName { association: "acme", id } }

// Port n has the address 100 + n, and no points until `configure` adds them.
fn three_ports(configure: fn(edit List<PortConfig>)) -> Switch {
  var ports = List.filled_by(3, n => PortConfig { name: "{n}", address: 100 + n })
  configure(edit ports)
  Switch(BridgeConfig { name: "b", ports })
}

fn Switch.give(edit self, port: Size, frame: Frame) -> Answer {
  @take_turn(Turn { now_us: 1, frames: [PortFrame { port, bytes: frame.bytes }] })
}

fn exits_of(answer: Answer) -> List<Size> { answer.frames.map(frame => frame.port) }

fn stray(to: Address, from: Address, level: Level = 5) -> Frame {
  Frame(to, from, level, :loopback_reply(1))
}

test "a frame is flooded until its address is learned" {
  var switch = three_ports(_ => {})
  expect exits_of(switch.give(0, stray(to: 2, from: 1))) == [1, 2]
  expect exits_of(switch.give(2, stray(to: 1, from: 2))) == [0]
  expect exits_of(switch.give(0, stray(to: 2, from: 1))) == [2]
  expect exits_of(switch.give(2, stray(to: 2, from: 3))) == []
}

test "an address that moves is learned again, by the fabric and by an intermediate point" {
  var switch = three_ports(ports => ports[0].intermediate_levels = [5])
  _ = switch.give(0, stray(to: 9, from: 1))
  _ = switch.give(1, stray(to: 9, from: 1))
  expect exits_of(switch.give(2, stray(to: 1, from: 2))) == [1]

  // The point answers the trace on port 0, and passes it on.
  request = Trace { id: 7, ttl: 9, origin: 3, target: 1 }
  expect exits_of(switch.give(0, Frame(trace_group(5), 3, 5, :trace(request)))) == [0, 1, 2]
}

test "nothing is forwarded to or from a blocked port" {
  var switch = three_ports(ports => ports[1].is_blocked = true)
  expect exits_of(switch.give(1, stray(to: 9, from: 1))) == []
  expect exits_of(switch.give(0, stray(to: 9, from: 2))) == [2]
  expect exits_of(switch.give(0, stray(to: 1, from: 2))) == [2]
}

test "a higher level goes through two intermediate points byte for byte, whatever it holds" (
  rest: List<u8>,
) {
  var switch = three_ports(ports => {
    for edit port in ports { port.intermediate_levels = [4] }
  })

  bytes = stray(to: 2, from: 1).bytes[..15] + rest
  answer = switch.take_turn(Turn { now_us: 0, frames: [PortFrame { port: 1, bytes }] })
  expect answer.frames == [PortFrame { port: 0, bytes }, PortFrame { port: 2, bytes }]
}

test "an intermediate point drops a lower level on its way in or out" {
  var switch = three_ports(ports => ports[1].intermediate_levels = [6])
  expect exits_of(switch.give(1, stray(to: 9, from: 1))) == []
  expect exits_of(switch.give(0, stray(to: 9, from: 2))) == [2]
}

test "a down endpoint sends on its own wire, and an up one on the others" {
  (faces, exits) = each((Side.wire, [0][..]), (Side.fabric, [1, 2][..]))
  var switch = three_ports(ports => {
    ports[0].endpoints = [EndpointConfig { name: acme(1), level: 3, faces }]
  })

  answer = switch.take_turn(Turn { now_us: 0 })
  expect exits_of(answer) == exits and answer.wake_us == 1_000_000
}

test "two up endpoints of one bridge find each other" {
  var switch = three_ports(ports => {
    ports[0].endpoints = [EndpointConfig { name: acme(1), level: 3, faces: :fabric, peers: [2] }]
    ports[1].endpoints = [EndpointConfig { name: acme(2), level: 3, faces: :fabric, peers: [1] }]
  })

  expect switch.take_turn(Turn { now_us: 0 }).reports == [
    Report { endpoint: acme(1), notice: :found(2) },
    Report { endpoint: acme(2), notice: :found(1) },
  ]
}

test "a check that arrives just at its deadline is in time" {
  var switch = three_ports(ports => {
    ports[0].endpoints = [EndpointConfig { name: acme(1), level: 3, faces: :wire, peers: [2] }]
  })

  check = Continuity {
    association: "acme",
    sender: 2,
    interval: :every_second,
    sequence: 1,
    has_defect: false,
  }

  bytes = Frame(continuity_group(3), 7, 3, :continuity(check)).bytes
  turn = Turn { now_us: 3_500_000, frames: [PortFrame { port: 0, bytes }] }
  expect switch.take_turn(turn).reports == [Report { endpoint: acme(1), notice: :found(2) }]
}

test "an endpoint answers a loopback of its own level and address, on the side that it faces" {
  var switch = three_ports(ports => {
    ports[0].endpoints = [EndpointConfig { name: acme(1), level: 3, faces: :fabric }]
  })

  _ = switch.take_turn(Turn { now_us: 0 })
  expect switch.give(2, Frame(100, 7, 3, :loopback(1))).frames
    == [PortFrame { port: 2, bytes: Frame(7, 100, 3, :loopback_reply(1)).bytes }]
  expect exits_of(switch.give(2, Frame(100, 7, 2, :loopback(1)))) == []
  expect exits_of(switch.give(2, Frame(99, 7, 3, :loopback(1)))) == [1]
  expect exits_of(switch.give(0, Frame(100, 8, 3, :loopback(1)))) == []
}

test "a reply counts only at the port and the level that it's addressed to" {
  var switch = three_ports(ports => {
    ports[0].endpoints = [EndpointConfig { name: acme(1), level: 3, faces: :wire }]
  })

  (message, reply) = each(
    (Message.loopback_reply(9), Reply { probe: 9, from: 7 }),
    (
      Message.trace_reply(TraceReply { id: 9, ttl: 253, is_target: false }),
      Reply { probe: 9, from: 7, hop: 2, is_target: false },
    ),
  )

  expect switch.give(0, Frame(100, 7, 3, message)).replies == [reply]
  expect switch.give(0, Frame(each(99, 101), 7, 3, message)).replies == []
  expect switch.give(0, Frame(100, 7, 2, message)).replies == []
}

test "a frame or an order for something that isn't there is refused" {
  var switch = three_ports(_ => {})
  expect switch.give(3, stray(to: 2, from: 1)) fails BadTurn.unknown_port

  order = Order { probe: 1, kind: :trace, from: acme(1), target: 2 }
  expect switch.take_turn(Turn { now_us: 0, orders: [order] }) fails BadTurn.unknown_endpoint
}
