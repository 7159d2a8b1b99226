// A learning bridge, with maintenance points on its ports.
import /share/cfm { Address }
import /share/config { BridgeConfig, PortConfig, Side }
import /share/protocol { Answer, Order, PortFrame, Reply, Report, Turn }
import ./endpoint { Endpoint }
import ./frames { Frame, Trace, continuity_group, trace_group }
import ./intermediate { Sides, answer_as_target }
import ./levels

const first_ttl: u8 = 255

type Port { config: PortConfig, endpoints: List<Endpoint>, sides: Sides = Map() }

pub type Switch {
  ports: List<Port>,
  learned: Map<Address, Size> = Map(),  // The port that each address was last heard from.
  now: Duration = 0s,
  sent: List<PortFrame> = [],
  replies: List<Reply> = [],
}

pub table BadTurn  | message: LogLine {
  unknown_port     | "a frame is for a port that this bridge doesn't have"
  unknown_endpoint | "an order is for an endpoint that this bridge doesn't have"
}

pub BadTurn is Shown {
  fn text(self) -> LogLine { @message }
}

pub fn Switch.new(config: BridgeConfig) -> Switch {
  Switch {
    ports: config.ports.map(port => Port {
      config: port,
      endpoints: port.endpoints.map(Endpoint.new),
    }),
  }
}

// Frames come before timers, so a check that arrives just at its deadline is in time.
pub fn Switch.take_turn(edit self, turn: Turn) -> Answer {
  @now = turn.now_us * 1us
  for arrival in turn.frames {
    if arrival.port >= @ports.size { fail BadTurn.unknown_port }
    if Frame.read(arrival.bytes) is some(frame) { @enter(arrival.port, :wire, frame) }
  }

  for port in 0..@ports.size {
    for index in 0..@ports[port].endpoints.size { @run_timers(port, index) }
  }

  for order in turn.orders { @send_probe(order) }
  @answer()
}

fn Switch.send_probe(edit self, order: Order) {
  for port in 0..@ports.size {
    origin = @ports[port].config.address
    endpoint =
      @ports[port].config.endpoints.first_where(each => each.name == order.from) else continue
    level = endpoint.level
    frame = match order.kind {
      :loopback => Frame(order.target, origin, level, :loopback(order.probe))
      :trace => {
        request = Trace { id: order.probe, ttl: first_ttl, origin, target: order.target }
        Frame(trace_group(level), origin, level, :trace(request))
      }
    }

    return @leave(port, endpoint.faces, frame)
  }

  fail BadTurn.unknown_endpoint
}

fn Switch.run_timers(edit self, port: Size, index: Size) {
  address = @ports[port].config.address
  edit endpoint = @ports[port].endpoints[index]
  endpoint.expire(@now)
  check = endpoint.due_check(@now) else return

  level = endpoint.config.level
  faces = endpoint.config.faces
  @leave(port, faces, Frame(continuity_group(level), address, level, :continuity(check)))
}

fn Switch.answer(edit self) -> Answer {
  // Every notice is passed on under its own endpoint's name, once and in order.
  claim result.reports == (old @ports).flat_map(port => port.pending())
  claim every port in @ports {
    every each in port.endpoints { each.pending() == [] }
  }

  // The bridge asks to be woken in time for all of its endpoints.
  claim every port in @ports {
    every each in port.endpoints {
      result.wake_us is some(wake) and wake <= each.next_wake().micros()
    }
  }

  var reports = List<Report>()
  for at, edit port in @ports {
    invariant reports == (old @ports)[..at].flat_map(each => each.pending())

    port.take_reports(edit reports)
  }

  Answer {
    frames: replace(edit @sent, []),
    reports,
    replies: replace(edit @replies, []),
    wake_us: @next_wake()?.micros(),
  }
}

fn Port.take_reports(edit self, edit reports: List<Report>) {
  claim reports == old reports + (old self).pending()
  claim every each in @endpoints { each.pending() == [] }

  for at, edit endpoint in @endpoints {
    invariant reports == old reports + (old @endpoints)[..at].flat_map(each => reports_of(each))

    name = endpoint.config.name
    reports.append(endpoint.take_notices().map(notice => Report { endpoint: name, notice }))
  }
}

spec fn Port.pending(self) -> [Report] { @endpoints.flat_map(each => reports_of(each)) }

spec fn reports_of(endpoint: Endpoint) -> [Report] {
  endpoint.pending().map(notice => Report { endpoint: endpoint.config.name, notice })
}

fn Switch.next_wake(self) -> Duration? {
  claim every port in @ports {
    every each in port.endpoints { result is some(wake) and wake <= each.next_wake() }
  }

  @ports.filter_map(port => port.next_wake()).min()
}

fn Port.next_wake(self) -> Duration? {
  claim every each in @endpoints { result is some(wake) and wake <= each.next_wake() }

  @endpoints.map(each => each.next_wake()).min()
}

// A frame comes to a port from one side.
fn Switch.enter(edit self, port: Size, side: Side, frame: Frame) {
  @ports[port].sides[frame.from] = side
  match levels.cross(@ports[port].config, @ports[port].sides, frame, side) {
    :taken(index) => @receive(port, index, frame)
    :handled(handling) => {
      // The reply goes first, so that a trace's replies come back in the order of its hops.
      if handling.reply is some(reply) { @leave(port, side, reply) }
      if handling.onward is some(onward) { @leave(port, side.opposite(), onward) }
    }
  }
}

fn Switch.receive(edit self, port: Size, index: Size, frame: Frame) {
  spec is_ours = frame.to == (old @ports)[port].config.address
    and frame.level == (old @ports)[port].endpoints[index].config.level

  // A reply counts just if it's addressed to this port, at this endpoint's level.
  claim if frame.message() is some(:loopback_reply(_) | :trace_reply(_)) and not is_ours {
    identical(self, old self)
  }

  claim if frame.message() is some(:loopback_reply(probe)) and is_ours {
    @replies == old @replies + [Reply { probe, from: frame.from, hop: 1, is_target: true }]
  }

  claim if frame.message() is some(:trace_reply(reply)) and is_ours {
    @replies
      == old @replies + [
        Reply {
          probe: reply.id,
          from: frame.from,
          hop: first_ttl - reply.ttl,
          is_target: reply.is_target,
        },
      ]
  }

  message = frame.message() else return
  address = @ports[port].config.address
  edit endpoint = @ports[port].endpoints[index]
  if message is :continuity(check) { return endpoint.hear(check, frame.level, @now) }
  if frame.level != endpoint.config.level { return }

  faces = endpoint.config.faces
  match message {
    :loopback_reply(probe) if frame.to == address =>
      @replies.push(Reply { probe, from: frame.from })
    :trace_reply(reply) if frame.to == address => {
      hop = first_ttl - reply.ttl
      @replies.push(Reply { probe: reply.id, from: frame.from, hop, is_target: reply.is_target })
    }
    else => if answer_as_target(address, frame) is some(reply) { @leave(port, faces, reply) }
  }
}

// A frame leaves a port by one side.
fn Switch.leave(edit self, port: Size, side: Side, frame: Frame) {
  match side {
    :wire => @sent.push(PortFrame { port, bytes: frame.bytes })
    :fabric => {
      if not @ports[port].config.is_blocked { @learned[frame.from] = port }
      for exit in @exits(port, frame.to) { @enter(exit, :fabric, frame) }
    }
  }
}

// The ports that the fabric takes a frame to. A group, or an unknown address, gets all the others.
fn Switch.exits(self, entry: Size, to: Address) -> List<Size> {
  require entry < @ports.size

  // Either of these would let a frame circle forever.
  claim not result.has(entry)
  claim every exit in result {
    not @ports[entry].config.is_blocked and not @ports[exit].config.is_blocked
  }

  var exits = List<Size>()
  if @ports[entry].config.is_blocked { return exits }
  known = @learned.get(to)
  for exit, port in @ports {
    if exit != entry and not port.config.is_blocked and (known is none or known == exit) {
      exits.push(exit)
    }
  }

  exits
}
