// A learning bridge, with maintenance points on its ports.
import /share/cfm { Address }
import /share/config { BridgeConfig, PortConfig, Side }
import /share/protocol { Answer, Order, PortFrame, Reply, Report, Turn }
import ./endpoint { Endpoint }
import ./frames { Frame, Trace, continuity_group, trace_group }
import ./intermediate { Sides, answer_as_target }
import ./levels

const first_ttl: u8 = 255

type Port { config: PortConfig, endpoints: List<Endpoint>, sides: Sides = Map() }

pub type Switch {
  ports: List<Port>,
  learned: Map<Address, Size> = Map(),  // The port that each address was last heard from.
  now: Duration = 0s,
  sent: List<PortFrame> = [],
  replies: List<Reply> = [],
}

pub table BadTurn  | message: LogLine {
  unknown_port     | "a frame is for a port that this bridge doesn't have"
  unknown_endpoint | "an order is for an endpoint that this bridge doesn't have"
}

pub BadTurn is Shown {
  fn text(self) -> LogLine { @message }
}

pub fn Switch.new(config: BridgeConfig) -> Switch {
  Switch {
    ports: config.ports.map(port => Port {
      config: port,
      endpoints: port.endpoints.map(Endpoint.new),
    }),
  }
}

// Frames come before timers, so a check that arrives just at its deadline is in time.
pub fn Switch.take_turn(edit self, turn: Turn) -> Answer {
  @now = turn.now_us * 1us
  for arrival in turn.frames {
    if arrival.port >= @ports.size { fail BadTurn.unknown_port }
    if Frame.read(arrival.bytes) is some(frame) { @enter(arrival.port, :wire, frame) }
  }

  for port in 0..@ports.size {
    for index in 0..@ports[port].endpoints.size { @run_timers(port, index) }
  }

  for order in turn.orders { @send_probe(order) }
  @answer()
}

fn Switch.send_probe(edit self, order: Order) {
  for port in 0..@ports.size {
    origin = @ports[port].config.address
    endpoint =
      @ports[port].config.endpoints.first_where(each => each.name == order.from) else continue
    level = endpoint.level
    frame = match order.kind {
      :loopback => Frame(order.target, origin, level, :loopback(order.probe))
      :trace => {
        request = Trace { id: order.probe, ttl: first_ttl, origin, target: order.target }
        Frame(trace_group(level), origin, level, :trace(request))
      }
    }

    return @leave(port, endpoint.faces, frame)
  }

  fail BadTurn.unknown_endpoint
}

fn Switch.run_timers(edit self, port: Size, index: Size) {
  address = @ports[port].config.address
  edit endpoint = @ports[port].endpoints[index]
  endpoint.expire(@now)
  check = endpoint.due_check(@now) else return

  level = endpoint.config.level
  faces = endpoint.config.faces
  @leave(port, faces, Frame(continuity_group(level), address, level, :continuity(check)))
}

fn Switch.answer(edit self) -> Answer {
  var reports = List<Report>(), wakes = List<Duration>()
  for edit port in @ports {
    for edit endpoint in port.endpoints {
      for notice in endpoint.take_notices() {
        reports.push(Report { endpoint: endpoint.config.name, notice })
      }

      wakes.push(endpoint.next_wake())
    }
  }

  Answer {
    frames: replace(edit @sent, []),
    reports,
    replies: replace(edit @replies, []),
    wake_us: wakes.min()?.micros(),
  }
}

// A frame comes to a port from one side.
fn Switch.enter(edit self, port: Size, side: Side, frame: Frame) {
  @ports[port].sides[frame.from] = side
  match levels.cross(@ports[port].config, @ports[port].sides, frame, side) {
    :taken(index) => @receive(port, index, frame)
    :handled(handling) => {
      // The reply goes first, so that a trace's replies come back in the order of its hops.
      if handling.reply is some(reply) { @leave(port, side, reply) }
      if handling.onward is some(onward) { @leave(port, side.opposite(), onward) }
    }
  }
}

fn Switch.receive(edit self, port: Size, index: Size, frame: Frame) {
  message = frame.message() else return
  address = @ports[port].config.address
  edit endpoint = @ports[port].endpoints[index]
  if message is :continuity(check) { return endpoint.hear(check, frame.level, @now) }
  if frame.level != endpoint.config.level { return }

  faces = endpoint.config.faces
  match message {
    :loopback_reply(probe) if frame.to == address =>
      @replies.push(Reply { probe, from: frame.from })
    :trace_reply(reply) if frame.to == address => {
      hop = first_ttl - reply.ttl
      @replies.push(Reply { probe: reply.id, from: frame.from, hop, is_target: reply.is_target })
    }
    else => if answer_as_target(address, frame) is some(reply) { @leave(port, faces, reply) }
  }
}

// A frame leaves a port by one side.
fn Switch.leave(edit self, port: Size, side: Side, frame: Frame) {
  match side {
    :wire => @sent.push(PortFrame { port, bytes: frame.bytes })
    :fabric => {
      if not @ports[port].config.is_blocked { @learned[frame.from] = port }
      for exit in @exits(port, frame.to) { @enter(exit, :fabric, frame) }
    }
  }
}

// The ports that the fabric takes a frame to. A group, or an unknown address, gets all the others.
fn Switch.exits(self, entry: Size, to: Address) -> List<Size> {
  require entry < @ports.size

  // Either of these would let a frame circle forever.
  claim not result.has(entry)
  claim every exit in result {
    not @ports[entry].config.is_blocked and not @ports[exit].config.is_blocked
  }

  var exits = List<Size>()
  if @ports[entry].config.is_blocked { return exits }
  known = @learned.get(to)
  for exit, port in @ports {
    if exit != entry and not port.config.is_blocked and (known is none or known == exit) {
      exits.push(exit)
    }
  }

  exits
}
