// How an intermediate point processes a frame of its own level.
import /share/cfm { Address }
import /share/config { Side }
import ./frames { Frame, Trace, TraceReply }

// `onward` leaves by the port's other side, and `reply` goes back the way that the frame came.
pub data Handling { onward: Frame? = none, reply: Frame? = none }

// The side of a port that each address has been heard from.
pub type Sides = Map<Address, Side>

// The point is at `address`, and the frame comes from `side`.
pub fn process(address: Address, sides: Sides, frame: Frame, side: Side) -> Handling {
  claim is_due_reply(result.reply, address, sides, frame, side)
  claim is_due_onward(result.onward, address, sides, frame, side)

  if frame.to == address or trace_of(frame)?.target == address {
    return Handling { reply: answer_as_target(address, frame) }
  }

  request = trace_of(frame) else return Handling { onward: frame }

  // A trace is multicast, but only the points on the way to its target take part.
  if request.ttl == 0 or sides.get(request.target) != side.opposite() { return Handling {} }
  next = Trace { ..request, ttl: request.ttl - 1 }
  Handling {
    onward: if next.ttl > 0 { Frame(frame.to, address, frame.level, :trace(next)) } else { none },
    reply: trace_reply(address, frame, request),
  }
}

// The point answers a loopback that's addressed to it, and a live trace that's aimed at it or at
// an address beyond it. It answers nothing else.
pub spec fn is_due_reply(
  reply: Frame?,
  address: Address,
  sides: Sides,
  frame: Frame,
  side: Side,
) -> Bool {
  match frame.message() {
    some(:loopback(id)) if frame.to == address =>
      reply == Frame(frame.from, address, frame.level, :loopback_reply(id))
    some(:trace(request))
        if request.ttl > 0
          and (request.target == address
            or is_on_the_way(address, sides, frame, request, side)) => {
      answer = TraceReply {
        id: request.id,
        ttl: request.ttl - 1,
        is_target: request.target == address,
      }

      reply == Frame(request.origin, address, frame.level, :trace_reply(answer))
    }
    else => reply is none
  }
}

// A trace goes on only toward its target, from this point and with one hop less to live. Any other
// frame goes on unchanged, unless it's addressed to the point.
pub spec fn is_due_onward(
  onward: Frame?,
  address: Address,
  sides: Sides,
  frame: Frame,
  side: Side,
) -> Bool {
  match frame.message() {
    some(:trace(request)) => if request.ttl > 1
        and is_on_the_way(address, sides, frame, request, side) {
      onward
        == Frame(frame.to, address, frame.level, :trace(Trace { ..request, ttl: request.ttl - 1 }))
    } else {
      onward is none
    }
    else => if frame.to == address { onward is none } else { onward == frame }
  }
}

spec fn is_on_the_way(
  address: Address,
  sides: Sides,
  frame: Frame,
  request: Trace,
  side: Side,
) -> Bool {
  frame.to != address
    and request.target != address
    and sides.get(request.target) is some(heard_from)
    and heard_from != side
}

fn trace_of(frame: Frame) -> Trace? {
  if frame.message() is some(:trace(request)) { request } else { none }
}

// The reply to a loopback or a trace that's aimed at `address`. Endpoints answer in the same way.
pub fn answer_as_target(address: Address, frame: Frame) -> Frame? {
  match try frame.message() {
    :loopback(id) if frame.to == address =>
      Frame(frame.from, address, frame.level, :loopback_reply(id))
    :trace(request) if request.target == address and request.ttl > 0 =>
      trace_reply(address, frame, request)
    else => none
  }
}

fn trace_reply(address: Address, frame: Frame, request: Trace) -> Frame {
  require request.ttl > 0

  reply = TraceReply { id: request.id, ttl: request.ttl - 1, is_target: request.target == address }
  Frame(request.origin, address, frame.level, :trace_reply(reply))
}
