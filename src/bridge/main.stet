// One simulated bridge. The lab starts it, and talks to it as share/protocol.stet says.
import io
import json
import /share/config { BridgeConfig }
import /share/protocol { Turn }
import ./switch { Switch }

fn serve() {
  var input = io.stdin()
  first_line = input.read_line() else return
  var switch = Switch(json.decode<BridgeConfig>(first_line))
  while input.read_line() is some(line) {
    answer = switch.take_turn(json.decode<Turn>(line))
    io.write_stdout("{json.encode(answer)}\n")
  }
}

pub fn main() -> u8 {
  serve() catch e { return io.report(1, "bridge: {e}") }
  0
}
