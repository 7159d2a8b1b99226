import server/scenarios { CommandResult, run_command }

fn with_bridge(scene: fn()) { scenarios.run(main, autostart: false, scene) }

const two_ports = `{"name":"b","ports":[{"name":"1","address":1},{"name":"2","address":2}]}`

test "a bridge answers each turn with a line, until its input ends" with scenarios {
  with_bridge(() => {
    bytes = `"bytes":"AYDCAAA1AgAAAAABiQKg"`
    turns = [`{"now_us":0}`, `{"now_us":5,"frames":[{"port":0,` + bytes + "}]}"]
    answers = [
      `{"frames":[],"reports":[],"replies":[]}`,
      `{"frames":[{"port":1,` + bytes + `}],"reports":[],"replies":[]}`,
    ]
    expect run_command("", input: "{two_ports}\n{turns[0]}\n{turns[1]}\n")
      == CommandResult { stdout: "{answers[0]}\n{answers[1]}\n" }
  })
}

test "a bridge says what's wrong with its input, and exits" with scenarios {
  with_bridge(() => {
    expect run_command("", input: "hello\n").exit_code == 1
    turn = `{"now_us":0,"frames":[{"port":2,"bytes":""}]}`
    expect run_command("", input: "{two_ports}\n{turn}\n") == CommandResult {
      exit_code: 1,
      stderr: "bridge: a frame is for a port that this bridge doesn't have\n",
    }
  })
}
