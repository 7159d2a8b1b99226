// These run whole networks, with the real bridge's logic in place of its process.
import ./bridge/switch { Switch }
import ./topology_file

// Returns the report, without its indentation. `doomed` is a bridge that crashes, and when.
fn report_of(file: Str, doomed: (Size, Duration)? = none) -> Text {
  topology = topology_file.parse(file)
  var lab = Lab(topology), switches = topology.bridges.map(Switch.new)
  while lab.next_round() is some(now) {
    turns = lab.begin_round(now)
    for bridge in turns.keys().sorted() {
      if doomed is some((victim, at)) and victim == bridge and at <= now {
        lab.lose_bridge(bridge, "bad luck")
      } else {
        lab.accept(bridge, switches[bridge].take_turn(turns[bridge]))
      }
    }

    lab.end_round()
  }

  (lab.take_entries().map(entry => copy entry.line().trim()) + [lab.verdict()]).join("\n")
}

// a -- m -- z, with `a`, `middle` and `z` on a.1, m.1 and z.1.
fn chain(
  script: Str,
  a: Str = "mep acme/1 level 5 down peers 2",
  middle: Str = "mip level 5",
  z: Str = "mep acme/2 level 5 down peers 1",
) -> Text {
  """
    bridge a\nport 1\n{a}
    bridge m\nport 1\n{middle}\nport 2
    bridge z\nport 1\n{z}
    link a.1 m.1 delay 2ms
    link m.2 z.1 delay 3ms
    {script}
    """
}

const start = """
  0.005000  acme/1 sees every expected peer
  0.005000  acme/2 sees every expected peer
  0.005000  converged: every endpoint sees exactly its peers
  """

test "a cut raises faults after three and a half intervals, and they clear once it's restored" {
  expect report_of(chain("at 2.5s cut m.2\nat 6.5s restore z.1\nrun 10s")) == """
    {start}
    2.500000  link m.2 -- z.1 is cut
    5.505000  acme/1 raises: loss of continuity with peer 2
    5.505000  acme/2 raises: loss of continuity with peer 1
    5.505000  convergence is lost
    6.500000  link m.2 -- z.1 is restored
    7.005000  acme/1 clears: loss of continuity with peer 2
    7.005000  acme/1 raises: remote defect at peer 2
    7.005000  acme/2 clears: loss of continuity with peer 1
    7.005000  acme/2 raises: remote defect at peer 1
    7.005000  converged: every endpoint sees exactly its peers
    8.005000  acme/1 clears: remote defect at peer 2
    8.005000  acme/2 clears: remote defect at peer 1
    run complete: converged
    """
}

test "a frame that would arrive just as its link is cut doesn't" {
  expect report_of(chain("at 5ms cut z.1\nrun 1s")) == """
    0.005000  link m.2 -- z.1 is cut
    0.005000  acme/1 sees every expected peer
    run complete: not converged at acme/2
    """
}

test "an intermediate point of a higher level keeps the endpoints apart, and a lower one doesn't" {
  expect report_of(chain("run 3s", middle: "mip level 6"))
    == "run complete: not converged at acme/1, acme/2"
  expect report_of(chain("run 3s", middle: "mip level 4")) == "{start}\nrun complete: converged"
}

test "a domain that leaks into a higher one is a cross-connect, and there's no convergence" {
  expect report_of(chain("run 10ms", middle: "mep ops/1 level 2 up")) == """
    0.003000  acme/2 raises: cross-connect from ops/1 at level 2
    0.005000  acme/1 sees every expected peer
    0.005000  acme/2 sees every expected peer
    run complete: not converged at acme/2
    """
}

test "a stranger that's heard at the same time as the last peer prevents convergence" {
  file = """
    bridge a\nport 1\nmep acme/1 level 5 down peers 2
    bridge z\nport 1\nmep acme/2 level 5 down peers 1\nport 2\nmep acme/3 level 1 down
    bridge m\nport 1\nport 2
    bridge x\nport 1\nmep ops/1 level 0 down
    link a.1 z.1 delay 0s\nlink z.2 m.1 delay 0s\nlink m.2 x.1 delay 0s
    run 0s
    """
  expect report_of(file) == """
    0.000000  acme/1 sees every expected peer
    0.000000  acme/2 sees every expected peer
    0.000000  acme/3 raises: cross-connect from ops/1 at level 0
    run complete: not converged at acme/3
    """
}

test "a ring is blocked once, and endpoints on the blocked link still talk" {
  file = """
    bridge a\nport 0\nmep acme/1 level 5 up peers 2\nport 1\nport 2\nmep link/1 level 0 down peers 2
    bridge m\nport 1\nport 2
    bridge z\nport 0\nmep acme/2 level 5 up peers 1\nport 1\nport 2\nmep link/2 level 0 down peers 1
    link a.1 m.1 delay 2ms\nlink m.2 z.1 delay 3ms\nlink z.2 a.2
    run 2s
    """
  expect report_of(file) == """
    0.000000  link z.2 -- a.2 would close a loop, so no bridge forwards over it
    0.001000  link/1 sees every expected peer
    0.001000  link/2 sees every expected peer
    {start}
    run complete: converged
    """
}

test "the others go on without a bridge that has crashed" {
  expect report_of(chain("run 5s"), doomed: (2, 1s)) == """
    {start}
    1.000000  bridge z crashed: bad luck
    1.000000  convergence is lost
    3.505000  acme/1 raises: loss of continuity with peer 2
    run incomplete: z crashed
    """
}
