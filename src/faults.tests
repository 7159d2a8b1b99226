// These run the real lab under faults, with a tap on every bridge's input and output.
import io
import json
import sim { always }
import server/scenarios { run_command }
import /share/config { BridgeConfig }
import /share/protocol { PortFrame, Turn }
import ./bridge/switch { Switch }
import ./main

// The first cut is shorter than the link's delay, and the second lasts for a few checks.
const network = """
  bridge a
    port 1
      mep acme/1 level 5 down peers 2 interval 10ms
  bridge m
    port 1
      mip level 5
    port 2
    port 3
  bridge z
    port 1
      mep acme/2 level 5 down peers 1 interval 10ms
  link a.1 m.1 delay 2ms
  link m.2 z.1 delay 3ms
  at 13ms cut m.2
  at 14ms restore m.2
  at 21ms cut a.1
  at 39ms restore a.1
  at 41ms trace acme/1 to z.1
  run 51ms
  """

// The same links, written out by hand. The times are in microseconds.
data Wire { ends: (Text, Text), delay: Int, cut: Int, restored: Int }

const wires = [
  Wire { ends: ("a.1", "m.1"), delay: 2_000, cut: 21_000, restored: 39_000 },
  Wire { ends: ("m.2", "z.1"), delay: 3_000, cut: 13_000, restored: 14_000 },
]

data Sighting { port: Text, at: Int, bytes: List<u8> }

port Tap {
  note_sent(sighting: Sighting)
  note_received(sighting: Sighting)
  note_finished(bridge: Text)
}

shared type Capture {
  sent: Set<Sighting> = Set(),
  received: List<Sighting> = [],
  finished: Set<Text> = Set(),
}

Capture is Tap {
  fn note_sent(edit self, sighting: Sighting) { @sent.add(sighting) }
  fn note_received(edit self, sighting: Sighting) { @received.push(sighting) }
  fn note_finished(edit self, bridge: Text) { @finished.add(bridge) }
}

with scenarios, Tap = Capture {}

fn tapped_bridge() -> u8 {
  {
    var input = io.stdin()
    config = json.decode<BridgeConfig>(input.read_line() else return 0)
    var switch = Switch(config)
    while input.read_line() is some(line) {
      turn = json.decode<Turn>(line)
      answer = switch.take_turn(turn)
      for frame in turn.frames { Tap.note_received(sight(config, frame, turn)) }
      for frame in answer.frames { Tap.note_sent(sight(config, frame, turn)) }
      io.write_stdout("{json.encode(answer)}\n")
    }

    Tap.note_finished(config.name)
    0
  } catch _ {
    1
  }
}

fn sight(config: BridgeConfig, frame: PortFrame, turn: Turn) -> Sighting {
  port = "{config.name}.{config.ports[frame.port].name}"
  Sighting { port, at: turn.now_us, bytes: frame.bytes }
}

// Whether the far end of this port's link sent the frame, and the link was whole all the way.
fn came_over_a_whole_link(arrival: Sighting) -> Bool {
  wires.any(wire => {
    (left, right) = wire.ends
    if arrival.port != left and arrival.port != right { return false }
    far_end = if arrival.port == left { right } else { left }
    departure = Sighting { port: far_end, at: arrival.at - wire.delay, bytes: arrival.bytes }
    Tap.sent.has(departure) and (arrival.at < wire.cut or departure.at >= wire.restored)
  })
}

fn no_frame_has_strayed() -> Bool { Tap.received.all(arrival => came_over_a_whole_link(arrival)) }

fn with_network(scene: fn()) {
  scenarios.run(
    main.main,
    autostart: false,
    files: [("network", network)],
    other_programs: _ => tapped_bridge(),
    scene,
  )
}

const report = """
     0.005000  acme/1 sees every expected peer
     0.005000  acme/2 sees every expected peer
     0.005000  converged: every endpoint sees exactly its peers
     0.013000  link m.2 -- z.1 is cut
     0.014000  link m.2 -- z.1 is restored
     0.021000  link a.1 -- m.1 is cut
     0.039000  link a.1 -- m.1 is restored
     0.040000  acme/1 raises: loss of continuity with peer 2
     0.040000  acme/2 raises: loss of continuity with peer 1
     0.040000  convergence is lost
     0.045000  acme/1 clears: loss of continuity with peer 2
     0.045000  acme/1 raises: remote defect at peer 2
     0.045000  acme/2 clears: loss of continuity with peer 1
     0.045000  acme/2 raises: remote defect at peer 1
     0.045000  converged: every endpoint sees exactly its peers
     0.051000  trace from acme/1 to z.1: reached in 10ms
                 hop 1: m.1 in 4ms
                 hop 2: z.1 in 10ms
  run complete: converged

  """

test "in whatever order the bridges run, no frame strays and the report is the same" {
  with_network(() => {
    result = always(no_frame_has_strayed, () => simulate(only: [], () => run_command("network")))
    expect result.stdout == report and result.exit_code == 0
    expect Tap.received.size > 10
  })
}

test "whatever fails, no frame crosses a cut link, and only a whole run is called complete" {
  with_network(() => {
    result = always(no_frame_has_strayed, () => simulate(() => run_command("network")))
    if result.stdout.contains("run complete") { expect result.stdout == report }
    if result.exit_code == 0 { expect result.stdout == report }
  })
}

test "whenever a bridge is killed, it's reported by name and the run is incomplete" {
  with_network(() => {
    result = simulate(only: [:process_crash], () => run_command("network"))
    if result.exit_code == 137 { return }  // The lab itself was killed.

    killed = ["a", "m", "z"].filter(name => not Tap.finished.has(name))
    if killed.is_empty() {
      expect result.stdout == report
      return
    }

    expect result.exit_code == 1 and result.stdout.count(" crashed: ") == killed.size
    expect result.stdout.contains("\nrun incomplete: ")
      and not result.stdout.contains("run complete")
    for name in killed {
      expect result.stdout.contains("  bridge {name} crashed: it was killed by signal 9\n")
    }
  })
}
