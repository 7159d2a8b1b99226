import ./topology { Percent }

fn port(bridge: Size) -> PortId { PortId { bridge, port: 0 } }

// Links 0 -- 1 and 2 -- 3. Port 4 has no link.
fn two_links(loss: Percent = 0, seed: Int = 1) -> Relay {
  fast = Link { a: port(0), b: port(1), delay: 2ms, loss }
  Relay([fast, Link { a: port(2), b: port(3), delay: 5ms }], seed)
}

// Each is the bridge that gets a frame, and the frame's first byte.
fn Relay.drain(edit self, now: Duration) -> List<(Size, u8)> {
  var arrived = List<(Size, u8)>()
  while @deliver(now) is some(flight) { arrived.push((flight.to.bridge, flight.bytes[0])) }
  arrived
}

test "a frame that's on a link when it's cut is lost, even if the link is back in time" {
  var relay = two_links()
  relay.send(port(0), [1], 0s)
  relay.send(port(3), [2], 0s)
  relay.cut(0)
  relay.send(port(1), [3], 0s)
  relay.restore(0)
  relay.send(port(1), [4], 1ms)
  expect relay.drain(1s) == [(0, 4), (2, 2)]
}

fn survivors(sender: Size, loss: Percent, seed: Int = 1) -> List<(Size, u8)> {
  var relay = two_links(loss, seed)
  for n in 0..10_000 { relay.send(port(sender), [u8(n % 256)], 0s) }
  relay.drain(1s)
}

test "a link loses its share of frames in each direction, and the seed says which" {
  end = each(0, 1)
  expect survivors(end, 0).size == 10_000 and survivors(end, 100).size == 0
  expect 7_350 < survivors(end, 25).size < 7_650
  expect survivors(end, 25) == survivors(end, 25) and survivors(end, 25) != survivors(end, 25, 2)
}

test "one link's loss isn't another's" { expect survivors(each(2, 3), 100).size == 10_000 }

type Sender = Int where 0 <= it <= 4
type Wire = Int where 0 <= it <= 1
type Move = send(Sender, u8) | cut(Wire) | restore(Wire) | tick

// The model steps a millisecond at a time, and keeps (arrival, receiver, byte) in order of sending.
test "the relay agrees with a plain list of frames" (moves: List<Move>) {
  var relay = two_links(), ms = 0, is_cut = [false, false], model = List<(Int, Size, u8)>()
  for move in moves + List.filled(5, Move.tick) {
    match move {
      :send(sender, byte) => {
        relay.send(port(sender), [byte], ms * 1ms)
        if sender < 4 and not is_cut[sender / 2] {
          model.push((ms + [2, 5][sender / 2], [1, 0, 3, 2][sender], byte))
        }
      }
      :cut(wire) => {
        relay.cut(wire)
        is_cut[wire] = true
        model.retain(frame => frame.1 / 2 != wire)
      }
      :restore(wire) => {
        relay.restore(wire)
        is_cut[wire] = false
      }
      :tick => {
        ms += 1
        due = model.filter(frame => frame.0 == ms).map(frame => (frame.1, frame.2))
        expect relay.drain(ms * 1ms) == due
      }
    }
  }

  expect relay.next_arrival() is none
}
