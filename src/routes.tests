// Checks loopbacks and traces on generated networks against a walk from each endpoint. The links
// stay whole and lose nothing. Times are in microseconds.
import random
import ./networks { Mep, Network, generate, run_in_process }
import ./probes { Hop }

// The hops to each port that has a point which can answer the endpoint, by that port's name.
type Walk { network: Network, level: Int, routes: Map<Text, List<Hop>> = Map() }

fn Walk.is_blocked(self, port: Int) -> Bool {
  @network.wires.find_where(wire => wire.far_end(port) is not none) is some(index)
    and @network.closes_loop(index)
}

fn Walk.leave(edit self, port: Int, is_inward: Bool, hops: [Hop], delay: Int) {
  if not is_inward {
    for wire in @network.wires.filter(wire => wire.far_end(port) is not none) {
      @cross(wire.far_end(port) else panic("it's on this port"), true, hops, delay + wire.delay)
    }

    return
  }

  for other in 0..@network.ports.size {
    is_sibling = other != port and @network.ports[other].bridge == @network.ports[port].bridge
    if is_sibling and not @is_blocked(port) and not @is_blocked(other) {
      @cross(other, false, hops, delay)
    }
  }
}

fn Walk.cross(edit self, port: Int, is_inward: Bool, before: [Hop], delay: Int) {
  points = @network.ports[port]
  name = @network.port_name(port)
  facing = points.meps.filter(mep => mep.is_up != is_inward and mep.level >= @level)
  answers = if facing.is_empty() {
    points.mips.has(@level)
  } else {
    facing.any(mep => mep.level == @level)
  }

  var hops = copy before
  if answers {
    hops.push(Hop { number: u8(hops.size + 1), port: name, round_trip: 2 * delay * 1us })
    @routes[name] = hops
  }

  if points.meps.all(mep => mep.level < @level) and points.mips.all(level => level <= @level) {
    @leave(port, is_inward, hops, delay)
  }
}

// Every endpoint sends a loopback to every port, and then a trace. Returns the longest route's
// size.
fn check_probes(seed: Int) -> Int {
  var rng = random.new(seed)
  var network = generate(edit rng, [0], 60_000)
  for edit wire in network.wires { wire.changes.clear() }

  var file = network.file(), routes = Map<Int, Map<Text, List<Hop>>>()
  for home, port in network.ports {
    for mep in port.meps {
      var walk = Walk { network, level: mep.level }
      walk.leave(home, mep.is_up, [], 0)
      routes[mep.id] = walk.routes
      for target in 0..network.ports.size {
        ends = "{mep.association}/{mep.id} to {network.port_name(target)}"
        file.add("at 0s loopback {ends}\nat 30ms trace {ends}\n")
      }
    }
  }

  var count = 0, longest = 0
  for entry in run_in_process(file).entries {
    :probed(finished) = entry.event else continue
    count += 1
    probe = finished.probe
    known = routes[probe.from.id]
    expect (finished.ending is :reached) == known.has(probe.to)
    last = probe.hops.last() else continue
    if known.has(probe.to) { expect last.port == probe.to }
    match probe.kind {
      :loopback => expect probe.hops.map(hop => hop.round_trip)
        == known[probe.to].last_items(1).map(hop => hop.round_trip)
      :trace => expect probe.hops == known[last.port]
    }

    longest = max(longest, probe.hops.size)
  }

  expect count == 2 * routes.size * network.ports.size
  longest
}

test "a probe reaches just the points that a walk does, by the same hops" (seed: Int) {
  _ = check_probes(seed)
}

test "the same holds of 300 fixed networks, in many of which a trace has several hops" {
  expect List.filled_by(300, seed => check_probes(seed)).count(longest => longest > 1) >= 10
}
