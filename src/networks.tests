// Generates networks with branches, rings, loss and cuts, for other tests to run.
//
// A Network is plain data, and is written out as a topology file. So what a test expects of it owes
// nothing to the lab's own reading of that file. Times are in microseconds.
import random { Rng }
import ./bridge/switch { Switch }
import ./events { Entry }
import ./lab { Lab }
import ./topology_file

pub data Mep {
  association: Text,
  id: Int,
  level: Int,
  is_up: Bool,
  period: Int,
  peers: List<Int> = [],
}

pub data Port { bridge: Int, meps: List<Mep> = [], mips: List<Int> = [] }

pub data Change { at: Int, cuts: Bool }

// `ends` are positions in the network's ports, `loss` is a percentage, and `changes` are in order.
pub data Wire { ends: (Int, Int), delay: Int, loss: Int = 0, changes: List<Change> = [] }

pub data Network { ports: List<Port>, wires: List<Wire>, end: Int }

pub fn Network.port_name(self, port: Int) -> Text { "b{@ports[port].bridge}.{port}" }

pub fn Network.bridge_count(self) -> Int { (@ports.map(port => port.bridge).max() else -1) + 1 }

// Whether the wire is whole from when a frame is sent until it arrives.
pub fn Wire.is_whole_for(self, sent: Int) -> Bool {
  @changes.last_where(change => change.at <= sent)?.cuts != true
    and not @changes.any(change => change.cuts and sent < change.at <= sent + @delay)
}

pub fn Wire.far_end(self, port: Int) -> Int? {
  if port == @ends.0 { @ends.1 } else if port == @ends.1 { @ends.0 } else { none }
}

// Whether the wires before this one already join its two bridges.
pub fn Network.closes_loop(self, wire: Int) -> Bool {
  var groups = List.filled_by(@bridge_count(), bridge => bridge)
  for earlier in @wires[..wire] {
    (kept, merged) = (groups[@ports[earlier.ends.0].bridge], groups[@ports[earlier.ends.1].bridge])
    groups = groups.map(group => if group == merged { kept } else { group })
  }

  groups[@ports[@wires[wire].ends.0].bridge] == groups[@ports[@wires[wire].ends.1].bridge]
}

// A tree of bridges, with up to two more wires that close rings. Each bridge has a port with no
// wire too. Each wire's loss is one of `losses`, and no endpoint has peers yet.
pub fn generate(edit rng: Rng, losses: [Int], end: Int) -> Network {
  size = 2 + rng.below(4)
  var pairs = List<(Int, Int)>()
  for bridge in 1..size { pairs.push((bridge, rng.below(bridge))) }
  for _ in 0..rng.below(3) { pairs.push((rng.below(size), rng.below(size))) }
  rng.shuffle(edit pairs)

  var ports = List.filled_by(size, bridge => Port { bridge }), wires = List<Wire>()
  for (a, b) in pairs {
    wires.push(Wire {
      ends: (ports.size, ports.size + 1),
      delay: rng.below(4) * 1_000,
      loss: losses[rng.below(losses.size)],
      changes: generate_changes(edit rng, end),
    })

    ports += [Port { bridge: a }, Port { bridge: b }]
  }

  // Most bridges have an endpoint that faces the network, and a few more points go anywhere.
  for bridge in 0..size {
    add_point(edit rng, edit ports[bridge], bridge + 1, is_up: true)
  }

  for id in 11..=11 + rng.below(4) {
    (at, is_up) = (rng.below(ports.size), rng.below(2) == 0)
    add_point(edit rng, edit ports[at], id, is_up)
  }

  Network { ports, wires, end }
}

// They mostly take turns to cut and restore, and some follow too soon for a frame to cross.
fn generate_changes(edit rng: Rng, end: Int) -> List<Change> {
  var changes = List<Change>(), at = rng.below(end / 1_000) * 1_000, cuts = true
  while at <= end {
    changes.push(Change { at, cuts })
    longest_ms = if rng.below(3) == 0 { 3 } else { 60 }
    at += rng.below(longest_ms) * 1_000
    if rng.below(8) > 0 { cuts = not cuts }
  }

  changes
}

// Most points agree on level, association and interval, so that endpoints can be peers.
fn add_point(edit rng: Rng, edit port: Port, id: Int, is_up: Bool) {
  level = [2, 3, 3, 3, 3, 3, 3, 4][rng.below(8)]
  rivals = port.meps.filter(mep => mep.level == level)
  if port.mips.has(level) or rivals.any(mep => mep.is_up == is_up) { return }
  if rivals.is_empty() and rng.below(4) == 0 { return port.mips.push(level) }

  association = if rng.below(15) == 0 { "ops" } else { "acme" }
  period = if rng.below(15) == 0 { 3_333 } else { 10_000 }
  port.meps.push(Mep { association, id, level, is_up, period })
}

pub fn Network.file(self) -> Text {
  var file = "run {@end}us\n"
  for bridge in 0..@bridge_count() {
    file.add("bridge b{bridge}\n")
    for number, port in @ports {
      if port.bridge != bridge { continue }
      file.add("port {number}\n")
      for level in port.mips { file.add("mip level {level}\n") }
      for mep in port.meps { file.add("{mep.line()}\n") }
    }
  }

  for wire in @wires {
    (a, b) = (@port_name(wire.ends.0), @port_name(wire.ends.1))
    file.add("link {a} {b} delay {wire.delay}us loss {wire.loss}%\n")
    for change in wire.changes {
      file.add(
        if change.cuts { "at {change.at}us cut {a}\n" } else { "at {change.at}us restore {b}\n" }
      )
    }
  }

  file
}

fn Mep.line(self) -> Text {
  faces = if @is_up { "up" } else { "down" }
  interval = if @period == 10_000 { "10ms" } else { "3.3ms" }
  peers = if @peers.is_empty() { "" } else { "peers {@peers.map(id => "{id}").join(",")}" }
  "mep {@association}/{@id} level {@level} {faces} interval {interval} {peers}"
}

pub data Run { entries: List<Entry>, verdict: Text }

// Runs a file with the real bridge's logic in place of its process. `doomed` is a bridge that
// crashes, and when.
pub fn run_in_process(file: Str, doomed: (Size, Duration)? = none) -> Run {
  topology = topology_file.parse(file)
  var lab = Lab(topology), switches = topology.bridges.map(Switch.new)
  while lab.next_round() is some(now) {
    turns = lab.begin_round(now)
    for bridge in turns.keys().sorted() {
      if doomed is some((victim, at)) and victim == bridge and at <= now {
        lab.lose_bridge(bridge, "bad luck")
      } else {
        lab.accept(bridge, switches[bridge].take_turn(turns[bridge]))
      }
    }

    lab.end_round()
  }

  lab.end_run()
  Run { entries: lab.take_entries(), verdict: lab.verdict() }
}

pub fn Run.lines(self) -> List<Text> { @entries.flat_map(entry => entry.lines()) + [@verdict] }

test "any generated network is run, and just the links that close its loops are blocked" (
  seed: Int,
) {
  var rng = random.new(seed)
  network = generate(edit rng, [0, 30], 20_000)
  var loops = List<Text>()
  for index, wire in network.wires {
    name = "{network.port_name(wire.ends.0)} -- {network.port_name(wire.ends.1)}"
    if network.closes_loop(index) { loops.push(name) }
  }

  blocked = run_in_process(network.file()).entries
    .filter_map(entry => if entry.event is :blocked(link) { copy link } else { none })
  expect blocked == loops
}
