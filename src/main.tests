// These run the real lab on a simulated machine, with real bridges as its children.
import exec { Script }
import server/scenarios { CommandResult, main_host, run_command, start_command, wait, write_file }
import ./bridge/main as bridge

with scenarios

const pair = """
  bridge a
    port 1
      mep acme/1 level 5 down peers 2
  bridge z
    port 1
      mep acme/2 level 5 down peers 1
  link a.1 z.1 delay 2ms
  run 4s
  """

const pair_start = """
     0.002000  acme/1 sees every expected peer
     0.002000  acme/2 sees every expected peer
     0.002000  converged: every endpoint sees exactly its peers
  """

fn with_lab(scene: fn()) {
  scenarios.run(
    main,
    autostart: false,
    files: [("pair", pair)],
    other_programs: _ => bridge.main(),
    scene,
  )
}

test "two bridges converge" {
  with_lab(() => {
    expect run_command("pair")
      == CommandResult { stdout: "{pair_start}\nrun complete: converged\n" }
    expect Exec.calls.map(call => call[1]) == ["a", "z"]
    expect Exec.calls.all(call => call[0].ends_with("/bridge"))
  })
}

test "--real-time prints each line when it happens, and the same lines" {
  with_lab(() => {
    write_file("cut", "{pair}\nat 2s cut a.1")
    lab = start_command("cut --real-time")
    wait(1.9s)
    expect lab.stdout() == "{pair_start}\n"
    wait(2s)
    expect lab.stdout().ends_with("is cut\n") and lab.exit_code() is none
    expect lab.wait_for_exit(1s) == 0
    expect lab.stdout() == run_command("cut").stdout
  })
}

test "the same file loses the same frames, and another seed loses others" {
  with_lab(() => {
    lossy = pair.replace("delay 2ms", "loss 70%").replace("run 4s", "run 30s")
    write_file("first", lossy)
    write_file("second", "{lossy}\nseed 2")
    report = run_command("first").stdout
    expect run_command("first").stdout == report and run_command("second").stdout != report
  })
}

test "a bad file or option is refused before any bridge starts" {
  with_lab(() => {
    write_file("bad", "bridge a\nbridge a\n")
    expect run_command("bad")
      == CommandResult { exit_code: 2, stderr: "lab: bad:2: there's already a bridge a\n" }
    expect run_command("none")
      == CommandResult { exit_code: 2, stderr: "lab: none: no such file or folder\n" }
    expect run_command("pair --patience 0s").exit_code == 2
    expect Exec.calls.is_empty()
  })
}

test "--log logs cuts and faults" {
  with_lab(() => {
    write_file("cut", "{pair}\nat 0s cut a.1\nat 3.6s restore a.1".replace("run 4s", "run 4.1s"))
    expect run_command("cut").stderr == ""

    // Each line begins with the time of day.
    lines = run_command("cut --log").stderr.lines().map(line => copy line.cut(',').1 else "")
    lost = `"endpoint":"acme/1","fault":"loss of continuity with peer 2"`
    expect lines.size == 8
    expect lines[0] == `"level":"warn","msg":"link cut","link":"a.1 -- z.1","at_us":0}`
    expect lines[1] == `"level":"warn","msg":"fault raised",` + lost + `,"at_us":3500000}`
    expect lines[3] == `"level":"info","msg":"link restored","link":"a.1 -- z.1","at_us":3600000}`
    expect lines[4] == `"level":"info","msg":"fault cleared",` + lost + `,"at_us":4002000}`
  })
}

// Checks how the lab reports it if z plays this script in place of being a bridge.
fn expect_crash(script: Script, reason: Str) {
  with_lab(() => {
    Exec.register("/b", script, ["z"])
    result = run_command("pair --bridge /b")
    expect result.exit_code == 1
    expect result.stdout.count("bridge z crashed") == 1
    expect result.stdout.contains("  bridge z crashed: {reason}")
    expect result.stdout.contains("acme/1 raises: loss of continuity with peer 2")
    expect result.stderr.lines().size == 1
    expect result.stderr.contains(`"level":"error","msg":"bridge crashed","bridge":"z"`)
    expect result.stdout.ends_with("\nrun incomplete: z crashed\n")
  })
}

test "a bridge that exits early, hangs or can't start has crashed" {
  (script, reason) = each(
    (Script { code: 3 }, "it exited with code 3"),
    (Script { code: 0 }, "it exited with code 0"),
    (Script { steps: [:sleep(1h)] }, "it hung for 10s"),
    (Script { runnable: false }, "its program can't be run"),
  )

  expect_crash(script, reason)
}

test "every bridge that crashes is named in the last line" {
  with_lab(() => {
    Exec.register("/b", Script { code: 3 })
    expect run_command("pair --bridge /b").stdout.ends_with("\nrun incomplete: a, z crashed\n")
  })
}

test "a bridge that breaks the protocol is stopped, and has crashed" {
  (answer, reason) = each(
    ("hello", "its answer can't be read"),
    ("\{}\n\{}", "it spoke out of turn"),
    (`{"wake_us":0}`, "it asked for a turn that isn't in the future"),
    (`{"frames":[{"port":1,"bytes":""}]}`, "it sent a frame from a port that it doesn't have"),
    (
      `{"reports":[{"endpoint":"acme/1","notice":{"found":2}}]}`,
      "it spoke for an endpoint that it doesn't have",
    ),
  )

  expect_crash(Script { steps: [:read_until("now_us"), :stdout("{answer}\n"), :sleep(1h)] }, reason)
}

test "a bridge that keeps a frame going round a link with no delay is stopped" {
  with_lab(() => {
    write_file("loop", "bridge z\nport 1\nport 2\nlink z.1 z.2 delay 0s\nrun 1s")

    // It would go on for ever, but then the test couldn't fail.
    var steps: List<exec.ScriptStep> = []
    for _ in 0..500 {
      steps += [:read_until("now_us"), :stdout(`{"frames":[{"port":0,"bytes":""}]}` + "\n")]
    }

    Exec.register("/b", Script { steps })
    result = run_command("loop --bridge /b")
    expect result.stdout.contains(
      "0.000000  bridge z crashed: it kept sending frames while no time"
    )
    expect result.exit_code == 1
  })
}

test "a bridge that fails or hangs as it's closed has crashed too" {
  var steps: List<exec.ScriptStep> = []
  for _ in 0..6 { steps += [:read_until("now_us"), :stdout("\{}\n")] }
  (linger, reason) = each((0s, "it exited with code 7"), (1h, "it hung for 10s"))

  // It gets a turn at the start and at the end, and one for each of the four checks that reach it.
  expect_crash(Script { code: 7, steps: steps + [:read_to_end, :sleep(linger)] }, reason)
}

test "a bridge that speaks as it's closed has crashed, whether or not it ends the line" {
  var steps: List<exec.ScriptStep> = []
  for _ in 0..6 { steps += [:read_until("now_us"), :stdout("\{}\n")] }
  steps += [:read_to_end, :stdout(each("bye\n", "bye"))]
  expect_crash(Script { steps }, "it spoke out of turn")
}

test "a bridge that exits after its last turn, but before it's asked to, has crashed" {
  with_lab(() => {
    write_file("one", "bridge z\nrun 4s")
    Exec.register("/b", Script { steps: [:read_until("now_us"), :stdout("\{}\n"), :sleep(1s)] })
    result = run_command("one --bridge /b --real-time")
    expect result.stdout.ends_with(
      "bridge z crashed: it exited with code 0\nrun incomplete: z crashed\n"
    )
    expect result.exit_code == 1
  })
}

test "a bridge that exits cleanly after its only turn has crashed, however fast the run is" {
  with_lab(() => {
    write_file("one", "bridge z\nrun 4s")

    // It never reads again, but a process takes a moment to exit.
    Exec.register("/b", Script { steps: [:read_until("now_us"), :stdout("\{}\n"), :sleep(50ms)] })
    result = run_command("one --bridge /b")
    expect result.stdout.ends_with(
      "bridge z crashed: it exited with code 0\nrun incomplete: z crashed\n"
    )
    expect result.exit_code == 1
  })
}

test "--real-time reports a crash when it happens, though no round is due for minutes" {
  with_lab(() => {
    write_file("one", "bridge z\nport 1\nmep acme/1 level 5 down\nrun 10m")
    steps: List<exec.ScriptStep> = [:read_until("now_us"), :stdout("\{}\n"), :sleep(2.5s)]
    Exec.register("/b", Script { code: 3, steps })
    lab = start_command("one --bridge /b --real-time")
    wait(3s)
    lines = lab.stdout().lines().map(line => copy line.trim())
    expect lines.size == 3 and lines[1..].all(line => line.starts_with("2.5"))
    expect lines[1].ends_with("  bridge z crashed: it exited with code 3")
    expect lines[2].ends_with("  convergence is lost")
    expect lab.wait_for_exit(10m) == 1
  })
}

test "the time for which the lab is suspended isn't held against a bridge" {
  with_lab(() => {
    write_file("one", "bridge z\nrun 0s")
    steps: List<exec.ScriptStep> = [
      :read_until("now_us"),
      :sleep(62s),
      :stdout("\{}\n"),
      :read_to_end,
    ]
    Exec.register("/b", Script { steps })
    lab = start_command("one --bridge /b")
    wait(1s)
    main_host().pause(60s)
    expect lab.wait_for_exit(5m) == 0
  })
}
