// These run the real lab on generated networks, with bridges that die or misbehave.
import io
import json
import random
import tasks
import server/scenarios { run_command }
import /share/config { BridgeConfig }
import /share/protocol { Answer, PortFrame, Turn }
import ./bridge/switch { Switch }
import ./main
import ./networks { generate }

with scenarios

const end = 25s

// The simulated machine takes some milliseconds to start a process, or to tell of an exit.
const slack = 20ms

// `at` is before the run's end.
data Death { victim: Text, at: Duration, exit_code: u8 }

// Returns a topology file, and what becomes of one of its bridges. The network is slowed down a
// thousandfold, so that its rounds are far apart.
fn draw(seed: Int) -> (Text, Death) {
  var rng = random.new(seed)
  network = generate(edit rng, [0, 0, 30, 100], end.ms())
  file = network.file()
    .replace("us", "ms")
    .replace("interval 10ms", "interval 10s")
    .replace("3.3ms", "1s")
  victim = "b{rng.below(network.bridge_count())}"
  (file, Death { victim, at: rng.below((end - slack).ms()) * 1ms, exit_code: u8(rng.below(2)) })
}

// A real bridge, which stops reading once `quits_after` says so of a turn. Returns whether it did.
fn serve(quits_after: fn(Turn) -> Bool) -> Bool {
  var input = io.stdin()
  var switch = Switch(json.decode<BridgeConfig>(input.read_line() else return false))
  while input.read_line() is some(line) {
    turn = json.decode<Turn>(line)
    io.write_stdout("{json.encode(switch.take_turn(turn))}\n")
    if quits_after(turn) { return true }
  }

  false
}

fn Death.is_ours(self) -> Bool { Env.args()[0].text() == @victim }

// The victim quits after its first turn from `at` on, and takes a moment to exit.
fn quitting_bridge(death: Death) -> u8 {
  has_quit = serve(turn => death.is_ours() and death.at <= turn.now_us * 1us < end) catch _ {
    return 9
  }

  if not has_quit { return 0 }
  io.print_error("it quits")
  _ = tasks.sleep(1s)
  death.exit_code
}

test "whichever turn a bridge quits after, and with whatever code, it's reported" (seed: Int) {
  (file, death) = draw(seed)
  scenarios.run(
    main.main,
    autostart: false,
    files: [("network", file)],
    other_programs: _ => quitting_bridge(death),
    () => {
      result = run_command("network")
      if not result.stderr.contains("it quits") {
        expect result.exit_code == 0 and result.stdout.contains("\nrun complete: ")
        return
      }

      expect result.stdout.contains(
        "  bridge {death.victim} crashed: it exited with code {death.exit_code}\n"
      )
      expect result.stdout.ends_with("\nrun incomplete: {death.victim} crashed\n")
      expect result.exit_code == 1
    },
  )
}

// The victim dies at `at` by the real clock, whatever it's doing then.
fn dying_bridge(death: Death) -> u8 {
  lifetime = if death.is_ours() { death.at } else { forever }
  _ = tasks.limit_waits(lifetime, () => serve(_ => false)) catch _ { return death.exit_code }
  0
}

// When a line of the report says that it happened. A hop and the last line have no time.
fn time_of(line: Str) -> Duration? { (try line.trim().cut(' ').0.replace(".", "").to_int()) * 1us }

test "in real time, a bridge's death is reported at once, and the report stays in order" (
  seed: Int,
) {
  (file, death) = draw(seed)
  scenarios.run(
    main.main,
    autostart: false,
    files: [("network", file)],
    other_programs: _ => dying_bridge(death),
    () => {
      lines = run_command("network --real-time").stdout.lines().map(line => copy line)
      crashes = lines.filter(line => line.contains(" crashed: "))
      expect crashes.size == 1
      expect crashes[0].ends_with(
        "  bridge {death.victim} crashed: it exited with code {death.exit_code}"
      )
      expect time_of(crashes[0]) is some(time) and (time - death.at).abs() <= slack
      expect lines.filter_map(line => time_of(line)).is_sorted()
      expect lines.last() == "run incomplete: {death.victim} crashed"
    },
  )
}

// Sends one frame at every turn, from a port that the first frame's port decides.
fn reckless_bridge(seed: Int) {
  var input = io.stdin(), rng = random.new(seed), turn_counts = Map<Int, Int>()
  config = json.decode<BridgeConfig>(input.read_line() else return)
  exits = config.ports.map(_ => rng.below(config.ports.size))
  while input.read_line() is some(line) {
    turn = json.decode<Turn>(line)
    turn_counts.increment(turn.now_us)
    if turn_counts[turn.now_us] > 500 { return io.print_error("the clock is stuck") }

    port = if turn.frames.first() is some(frame) { exits[frame.port] } else { exits[0] }
    io.write_stdout("{json.encode(Answer { frames: [PortFrame { port, bytes: [] }] })}\n")
  }
}

test "wherever the bridges send their frames, the clock moves on and the run ends" (seed: Int) {
  var rng = random.new(seed)
  scenarios.run(
    main.main,
    autostart: false,
    files: [("network", generate(edit rng, [0], 5_000).file())],
    other_programs: _ => {
      reckless_bridge(seed) catch _ { return 9 }
      0
    },
    () => {
      result = run_command("network")
      expect not result.stderr.contains("the clock is stuck")
      expect result.stdout.lines().last() is some(line) and line.starts_with("run ")
      expect result.stdout.count(" crashed: ") == result.stdout.count(" crashed: it kept sending")
    },
  )
}
