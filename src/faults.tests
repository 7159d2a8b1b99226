// These run the real lab under faults, with a tap on every bridge's input and output.
import io
import json
import random
import sim { always }
import server/scenarios { run_command }
import /share/config { BridgeConfig }
import /share/protocol { PortFrame, Turn }
import ./bridge/switch { Switch }
import ./main
import ./networks { Change, Mep, Network, Port, Wire, generate, run_in_process }

// A topology file, with what should come of it. `ports` names the wires' ends, and the times are in
// microseconds.
data Case {
  file: Text,
  report: Text,
  bridges: List<Text>,
  ports: List<Text>,
  wires: List<Wire>,
  end: Int,
}

// The first cut is shorter than the link's delay, and the second lasts for a few checks.
const line_file = """
  bridge a
    port 1
      mep acme/1 level 5 down peers 2 interval 10ms
  bridge m
    port 1
      mip level 5
    port 2
    port 3
  bridge z
    port 1
      mep acme/2 level 5 down peers 1 interval 10ms
  link a.1 m.1 delay 2ms
  link m.2 z.1 delay 3ms
  at 13ms cut m.2
  at 14ms restore m.2
  at 21ms cut a.1
  at 39ms restore a.1
  at 41ms trace acme/1 to z.1
  run 51ms
  """

const line_report = """
     0.005000  acme/1 sees every expected peer
     0.005000  acme/2 sees every expected peer
     0.005000  converged: every endpoint sees exactly its peers
     0.013000  link m.2 -- z.1 is cut
     0.014000  link m.2 -- z.1 is restored
     0.021000  link a.1 -- m.1 is cut
     0.039000  link a.1 -- m.1 is restored
     0.040000  acme/1 raises: loss of continuity with peer 2
     0.040000  acme/2 raises: loss of continuity with peer 1
     0.040000  convergence is lost
     0.045000  acme/1 clears: loss of continuity with peer 2
     0.045000  acme/1 raises: remote defect at peer 2
     0.045000  acme/2 clears: loss of continuity with peer 1
     0.045000  acme/2 raises: remote defect at peer 1
     0.045000  converged: every endpoint sees exactly its peers
     0.051000  trace from acme/1 to z.1: reached in 10ms
                 hop 1: m.1 in 4ms
                 hop 2: z.1 in 10ms
  run complete: converged

  """

fn outage(from: Int, to: Int) -> List<Change> {
  [Change { at: from, cuts: true }, Change { at: to, cuts: false }]
}

fn line() -> Case {
  Case {
    file: line_file,
    report: line_report,
    bridges: ["a", "m", "z"],
    ports: ["a.1", "m.1", "m.2", "z.1"],
    wires: [
      Wire { ends: (0, 1), delay: 2_000, changes: outage(21_000, 39_000) },
      Wire { ends: (2, 3), delay: 3_000, changes: outage(13_000, 14_000) },
    ],
    end: 51_000,
  }
}

// Its report is the one that it gives with no processes, and so with no faults.
fn case_of(network: Network) -> Case {
  Case {
    file: network.file(),
    report: run_in_process(network.file()).lines().join("\n") + "\n",
    bridges: List.filled_by(network.bridge_count(), bridge => "b{bridge}"),
    ports: List.filled_by(network.ports.size, port => network.port_name(port)),
    wires: network.wires,
    end: network.end,
  }
}

// b0, b1 and b2 make a ring, whose last link is blocked and has endpoints of its own. b3 is on a
// branch from b0. Two links lose frames, and each link is cut for a while.
fn mesh() -> Case {
  acme = Mep { association: "acme", id: 1, level: 5, is_up: false, period: 10_000 }
  wire = Mep { ..acme, association: "wire", level: 0 }
  ports: List<Port> = [
    Port { bridge: 0, mips: [5] },
    Port { bridge: 1, meps: [Mep { ..acme, id: 1, peers: [2, 3] }] },
    Port { bridge: 0 },
    Port { bridge: 2, meps: [Mep { ..acme, id: 2, peers: [1, 3] }] },
    Port { bridge: 1, meps: [Mep { ..wire, id: 1, peers: [2] }] },
    Port { bridge: 2, meps: [Mep { ..wire, id: 2, peers: [1] }] },
    Port { bridge: 0 },
    Port { bridge: 3, meps: [Mep { ..acme, id: 3, peers: [1, 2] }] },
  ]
  wires: List<Wire> = [
    Wire { ends: (0, 1), delay: 2_000, changes: outage(11_000, 11_500) },
    Wire { ends: (2, 3), delay: 0, changes: outage(22_000, 30_000) },
    Wire { ends: (4, 5), delay: 2_000, loss: 30, changes: outage(12_000, 20_000) },
    Wire { ends: (6, 7), delay: 2_000, loss: 30, changes: outage(3_000, 9_000) },
  ]
  case_of(Network { ports, wires, end: 34_000 })
}

data Sighting { port: Text, at: Int, bytes: List<u8> }

port Tap {
  note_sent(sighting: Sighting)
  note_received(sighting: Sighting)
  note_finished(bridge: Text)
}

// Frames are counted, so that one that's delivered twice shows.
shared type Capture {
  sent: Map<Sighting, Int> = Map(),
  received: Map<Sighting, Int> = Map(),
  finished: Set<Text> = Set(),
}

Capture is Tap {
  fn note_sent(edit self, sighting: Sighting) { @sent.increment(sighting) }
  fn note_received(edit self, sighting: Sighting) { @received.increment(sighting) }
  fn note_finished(edit self, bridge: Text) { @finished.add(bridge) }
}

with scenarios, Tap = Capture {}

fn tapped_bridge() -> u8 {
  {
    var input = io.stdin()
    config = json.decode<BridgeConfig>(input.read_line() else return 0)
    var switch = Switch(config)
    while input.read_line() is some(line) {
      turn = json.decode<Turn>(line)
      answer = switch.take_turn(turn)
      for frame in turn.frames { Tap.note_received(sight(config, frame, turn)) }
      for frame in answer.frames { Tap.note_sent(sight(config, frame, turn)) }
      io.write_stdout("{json.encode(answer)}\n")
    }

    Tap.note_finished(config.name)
    0
  } catch _ {
    1
  }
}

fn sight(config: BridgeConfig, frame: PortFrame, turn: Turn) -> Sighting {
  port = "{config.name}.{config.ports[frame.port].name}"
  Sighting { port, at: turn.now_us, bytes: frame.bytes }
}

// The wire on a port, and the name of the port at its far end.
fn Case.wire_on(self, name: Str) -> (Wire, Text)? {
  port = try @ports.find_where(each => each == name)
  for wire in @wires {
    if wire.far_end(port) is some(far_end) { return (wire, @ports[far_end]) }
  }

  none
}

// Whether the far end of each frame's link sent it, and the link was whole all the way.
fn no_frame_has_strayed(case: Case) -> Bool {
  Tap.received.all((arrival, count) => {
    (wire, far_end) = case.wire_on(arrival.port) else return false
    departure = Sighting { port: far_end, at: arrival.at - wire.delay, bytes: arrival.bytes }
    (Tap.sent.get(departure) else 0) >= count
      and wire.is_whole_for(departure.at)
      and wire.loss < 100
  })
}

// The wires that lost a frame, though they were whole and it had time to arrive.
fn leaky_wires(case: Case) -> List<Wire> {
  Tap.sent.filter_map((departure, count) => {
    (wire, far_end) = try case.wire_on(departure.port)
    arrival = Sighting { port: far_end, at: departure.at + wire.delay, bytes: departure.bytes }
    is_due = wire.is_whole_for(departure.at) and arrival.at <= case.end
    if is_due and Tap.received.get(arrival) != count { wire } else { none }
  })
}

// Checks for a stray frame at each step of the scene.
fn with_case(case: Case, scene: fn()) {
  scenarios.run(
    main.main,
    autostart: false,
    files: [("network", case.file)],
    other_programs: _ => tapped_bridge(),
    () => always(() => no_frame_has_strayed(case), () => scene()),
  )
}

fn check_any_order(case: Case) {
  result = simulate(only: [], () => run_command("network"))
  expect result.stdout == case.report and result.exit_code == 0
  expect leaky_wires(case).all(wire => wire.loss > 0)
}

fn check_kills(case: Case) {
  result = simulate(only: [:process_crash], () => run_command("network"))
  if result.exit_code == 137 { return }  // The lab itself was killed.

  killed = case.bridges.filter(name => not Tap.finished.has(name))
  if killed.is_empty() {
    expect result.stdout == case.report
    return
  }

  expect result.exit_code == 1 and result.stdout.count(" crashed: ") == killed.size
  expect result.stdout.contains("\nrun incomplete: ") and not result.stdout.contains("run complete")
  last_line = result.stdout.lines().last() else ""
  named = last_line.trim_prefix("run incomplete: ").trim_suffix(" crashed").split_text(", ").list()
  expect named.sorted().join(" ") == killed.sorted().join(" ")
  for name in killed {
    expect result.stdout.contains("  bridge {name} crashed: it was killed by signal 9\n")
  }
}

test "in whatever order the bridges run, no frame strays and the report is the same" {
  case = if each(true, false) { line() } else { mesh() }
  with_case(case, () => {
    check_any_order(case)
    expect Tap.received.size > 10
    expect case.wires.all(wire => leaky_wires(case).has(wire) == (wire.loss > 0))
  })
}

test "whatever fails, no frame crosses a cut link, and only a whole run is called complete" {
  case = if each(true, false) { line() } else { mesh() }
  with_case(case, () => {
    result = simulate(() => run_command("network"))
    if result.stdout.contains("run complete") { expect result.stdout == case.report }
    if result.exit_code == 0 { expect result.stdout == case.report }
  })
}

test "whenever a bridge is killed, it's reported by name and the run is incomplete" {
  case = if each(true, false) { line() } else { mesh() }
  with_case(case, () => check_kills(case))
}

fn generated(seed: Int) -> Case {
  var rng = random.new(seed)
  case_of(generate(edit rng, [0, 0, 30, 100], 25_000))
}

test "no frame strays in a generated network, and only lossy links lose any" (seed: Int) {
  case = generated(seed)
  with_case(case, () => check_any_order(case))
}

test "no frame strays in a generated network whose bridges are killed" (seed: Int) {
  case = generated(seed)
  with_case(case, () => check_kills(case))
}
