// These run the real lab on generated networks, one of whose bridges dies of its own accord.
import io
import json
import random
import tasks
import server/scenarios { run_command }
import /share/config { BridgeConfig }
import /share/protocol { Turn }
import ./bridge/switch { Switch }
import ./main
import ./networks { generate }

with scenarios

const end_us = 25_000

// `at_us` is before the run's end.
data Death { victim: Text, at_us: Int, exit_code: u8 }

// Returns a topology file, and what becomes of one of its bridges.
fn draw(seed: Int) -> (Text, Death) {
  var rng = random.new(seed)
  network = generate(edit rng, [0, 0, 30, 100], end_us)
  victim = "b{rng.below(network.bridge_count())}"
  (network.file(), Death { victim, at_us: rng.below(end_us), exit_code: u8(rng.below(2)) })
}

// A real bridge, which stops reading once `quits_after` says so of a turn. Returns whether it did.
fn serve(quits_after: fn(Turn) -> Bool) -> Bool {
  var input = io.stdin()
  var switch = Switch(json.decode<BridgeConfig>(input.read_line() else return false))
  while input.read_line() is some(line) {
    turn = json.decode<Turn>(line)
    io.write_stdout("{json.encode(switch.take_turn(turn))}\n")
    if quits_after(turn) { return true }
  }

  false
}

fn Death.is_ours(self) -> Bool { Env.args()[0].text() == @victim }

// The victim quits after its first turn from `at_us` on, and takes a moment to exit.
fn quitting_bridge(death: Death) -> u8 {
  has_quit = serve(turn => death.is_ours() and death.at_us <= turn.now_us < end_us) catch _ {
    return 9
  }

  if not has_quit { return 0 }
  io.print_error("it quits")
  _ = tasks.sleep(1s)
  death.exit_code
}

test "whichever turn a bridge quits after, and with whatever code, it's reported" (seed: Int) {
  (file, death) = draw(seed)
  scenarios.run(
    main.main,
    autostart: false,
    files: [("network", file)],
    other_programs: _ => quitting_bridge(death),
    () => {
      result = run_command("network")
      if not result.stderr.contains("it quits") {
        expect result.exit_code == 0 and result.stdout.contains("\nrun complete: ")
        return
      }

      expect result.stdout.contains(
        "  bridge {death.victim} crashed: it exited with code {death.exit_code}\n"
      )
      expect result.stdout.ends_with("\nrun incomplete: {death.victim} crashed\n")
      expect result.exit_code == 1
    },
  )
}
