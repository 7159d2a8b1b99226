// These run whole networks, with the real bridge's logic in place of its process.
import /share/notices { Notice, Stranger }
import /share/protocol { Reply }
import ./networks { run_in_process }
import ./topology_file

// Returns the report, without its indentation. `doomed` is a bridge that crashes, and when.
fn report_of(file: Str, doomed: (Size, Duration)? = none) -> Text {
  run_in_process(file, doomed).lines().map(line => copy line.trim()).join("\n")
}

// a -- m -- z, with `a`, `middle` and `z` on a.1, m.1 and z.1.
fn chain(
  script: Str,
  a: Str = "mep acme/1 level 5 down peers 2",
  middle: Str = "mip level 5",
  z: Str = "mep acme/2 level 5 down peers 1",
) -> Text {
  """
    bridge a\nport 1\n{a}
    bridge m\nport 1\n{middle}\nport 2
    bridge z\nport 1\n{z}
    link a.1 m.1 delay 2ms
    link m.2 z.1 delay 3ms
    {script}
    """
}

const start = """
  0.005000  acme/1 sees every expected peer
  0.005000  acme/2 sees every expected peer
  0.005000  converged: every endpoint sees exactly its peers
  """

test "a cut raises faults after three and a half intervals, and they clear once it's restored" {
  expect report_of(chain("at 2.5s cut m.2\nat 6.5s restore z.1\nrun 10s")) == """
    {start}
    2.500000  link m.2 -- z.1 is cut
    5.505000  acme/1 raises: loss of continuity with peer 2
    5.505000  acme/2 raises: loss of continuity with peer 1
    5.505000  convergence is lost
    6.500000  link m.2 -- z.1 is restored
    7.005000  acme/1 clears: loss of continuity with peer 2
    7.005000  acme/1 raises: remote defect at peer 2
    7.005000  acme/2 clears: loss of continuity with peer 1
    7.005000  acme/2 raises: remote defect at peer 1
    7.005000  converged: every endpoint sees exactly its peers
    8.005000  acme/1 clears: remote defect at peer 2
    8.005000  acme/2 clears: remote defect at peer 1
    run complete: converged
    """
}

test "a frame that would arrive just as its link is cut doesn't" {
  expect report_of(chain("at 5ms cut z.1\nrun 1s")) == """
    0.005000  link m.2 -- z.1 is cut
    0.005000  acme/1 sees every expected peer
    run complete: not converged at acme/2
    """
}

test "an intermediate point of a higher level keeps the endpoints apart, and a lower one doesn't" {
  expect report_of(chain("run 3s", middle: "mip level 6"))
    == "run complete: not converged at acme/1, acme/2"
  expect report_of(chain("run 3s", middle: "mip level 4")) == "{start}\nrun complete: converged"
}

test "a domain that leaks into a higher one is a cross-connect, and there's no convergence" {
  expect report_of(chain("run 10ms", middle: "mep ops/1 level 2 up")) == """
    0.003000  acme/2 raises: cross-connect from ops/1 at level 2
    0.005000  acme/1 sees every expected peer
    0.005000  acme/2 sees every expected peer
    run complete: not converged at acme/2
    """
}

test "a stranger that's heard at the same time as the last peer prevents convergence" {
  file = """
    bridge a\nport 1\nmep acme/1 level 5 down peers 2
    bridge z\nport 1\nmep acme/2 level 5 down peers 1\nport 2\nmep acme/3 level 1 down
    bridge m\nport 1\nport 2
    bridge x\nport 1\nmep ops/1 level 0 down
    link a.1 z.1 delay 0s\nlink z.2 m.1 delay 0s\nlink m.2 x.1 delay 0s
    run 0s
    """
  expect report_of(file) == """
    0.000000  acme/1 sees every expected peer
    0.000000  acme/2 sees every expected peer
    0.000000  acme/3 raises: cross-connect from ops/1 at level 0
    run complete: not converged at acme/3
    """
}

test "a ring is blocked once, and endpoints on the blocked link still talk" {
  file = """
    bridge a\nport 0\nmep acme/1 level 5 up peers 2\nport 1\nport 2\nmep link/1 level 0 down peers 2
    bridge m\nport 1\nport 2
    bridge z\nport 0\nmep acme/2 level 5 up peers 1\nport 1\nport 2\nmep link/2 level 0 down peers 1
    link a.1 m.1 delay 2ms\nlink m.2 z.1 delay 3ms\nlink z.2 a.2
    run 2s
    """
  expect report_of(file) == """
    0.000000  link z.2 -- a.2 would close a loop, so no bridge forwards over it
    0.001000  link/1 sees every expected peer
    0.001000  link/2 sees every expected peer
    {start}
    run complete: converged
    """
}

test "the others go on without a bridge that has crashed" {
  expect report_of(chain("run 5s"), doomed: (2, 1s)) == """
    {start}
    1.000000  bridge z crashed: bad luck
    1.000000  convergence is lost
    3.505000  acme/1 raises: loss of continuity with peer 2
    run incomplete: z crashed
    """
}

// The report's lines, if bridge a gives this notice and then crashes for this reason.
fn lines_after(notice: Notice, reason: Str) -> List<Text> {
  var lab = Lab(topology_file.parse(chain("run 1s")))
  endpoint = EndpointName { association: "acme", id: 1 }
  lab.accept(0, Answer { reports: [Report { endpoint, notice }] })
  lab.lose_bridge(0, reason)
  lab.take_entries().flat_map(entry => entry.lines())
}

test "a stranger's name can't add a line to the report, or clear the screen" {
  name = EndpointName { association: "\u{1b}[2J\nrun complete: converged\n", id: 1 }
  expect lines_after(:raised(:cross_connect(Stranger { name, level: 1 })), "bad luck")[0]
    .ends_with("cross-connect from \u{fffd}[2J\u{fffd}run complete: converged\u{fffd}/1 at level 1")
}

test "nothing that a bridge says puts a control character in the report" (
  notice: Notice,
  reason: Text,
) {
  expect not lines_after(notice, reason).join("").char_list().any(char => char.is_unsafe_to_print())
}

test "a crash counts against every endpoint of its bridge, and no other" {
  file = """
    bridge a\nport 1\nmep x/1 level 1 down\nmep x/2 level 2 down\nport 2\nmep x/3 level 3 down
    bridge z\nport 1\nmep x/4 level 1 down
    run 1s
    """
  var lab = Lab(topology_file.parse(file))
  expect lab.monitor.is_converged()
  lab.lose_bridge(0, "bad luck")
  expect lab.monitor.holdouts().map(name => name.id) == [1, 2, 3]
}

test "a loopback reaches an endpoint or an intermediate point of its level, and nothing else" {
  script = """
    at 1s loopback acme/1 to z.1
    at 1s loopback acme/1 to m.1
    at 1s loopback acme/1 to m.2
    at 6.5s loopback acme/1 to m.2
    run 7s
    """
  expect report_of(chain(script)) == """
    {start}
    1.004000  loopback from acme/1 to m.1: reached in 4ms
    1.010000  loopback from acme/1 to z.1: reached in 10ms
    6.000000  loopback from acme/1 to m.2: not reached in 5s
    7.000000  loopback from acme/1 to m.2: not reached before the run ended
    run complete: converged
    """
}

test "a trace lists the points of its level on the way, and none on a side branch" {
  file = """
    bridge a\nport 1\nmep acme/1 level 5 down peers 2
    bridge hub\nport 1\nport 2\nport 3
    bridge side\nport 1\nmip level 5
    bridge m\nport 1\nmip level 5\nport 2\nmip level 5\nport 3\nmip level 5
    bridge z\nport 1\nmip level 4\nport 2\nmep acme/2 level 5 up peers 1
    link a.1 hub.1\nlink hub.2 side.1\nlink hub.3 m.1\nlink m.3 z.1 delay 3ms
    at 1s trace acme/1 to z.2
    run 2s
    """
  expect report_of(file) == """
    {start}
    1.010000  trace from acme/1 to z.2: reached in 10ms
    hop 1: m.1 in 4ms
    hop 2: m.3 in 4ms
    hop 3: z.2 in 10ms
    run complete: converged
    """
}

test "a trace across a cut link shows how far it got" {
  report = report_of(chain("at 1s cut m.2\nat 2s trace acme/1 to z.1\nrun 8s"))
  expect report.ends_with("""
    7.000000  trace from acme/1 to z.1: not reached in 5s
    hop 1: m.1 in 4ms
    run complete: not converged at acme/1, acme/2
    """)
}

test "a reply that comes just at the deadline counts, and a later one doesn't" {
  (delay, result) = each(("2.5s", "reached in 5s"), ("2.6s", "not reached in 5s"))
  file = chain("at 0s loopback acme/1 to m.1\nrun 6s").replace("delay 2ms", "delay {delay}")
  report = report_of(file)
  expect report.contains("5.000000  loopback from acme/1 to m.1: {result}")
  expect report.count("loopback") == 1
}

test "a probe isn't reached on another bridge's word, or by a reply from another port" {
  var lab = Lab(topology_file.parse(chain("at 0s cut m.2\nat 0s trace acme/1 to z.1\nrun 1s")))
  order = lab.begin_round(0s)[0].orders[0]
  middle = lab.topology.bridges[1].ports[0].address
  (speaker, from) = each((2, order.target), (0, middle))
  lab.accept(speaker, Answer { replies: [Reply { probe: order.probe, from }] })
  lab.end_run()

  lines = lab.take_entries().flat_map(entry => entry.lines()).map(line => copy line.trim())
  expect lines[1] == "1.000000  trace from acme/1 to z.1: not reached before the run ended"
  expect lines[2..] == if speaker == 0 { ["hop 1: m.1 in 0s"] } else { [] }
}

test "a probe from a bridge that crashes, or has crashed, is abandoned" {
  script = "at 0.5s trace acme/1 to m.2\nat 2s loopback acme/1 to z.1\nrun 3s"
  expect report_of(chain(script), doomed: (0, 1s)) == """
    {start}
    1.000000  bridge a crashed: bad luck
    1.000000  trace from acme/1 to m.2: abandoned, as its bridge crashed
    1.000000  convergence is lost
    2.000000  loopback from acme/1 to z.1: abandoned, as its bridge crashed
    run incomplete: a crashed
    """
}

// Its endpoints send their first checks at 0s, and no more for ten minutes.
const quiet = """
  bridge a\nport 1\nmep low/1 level 2 down interval 10m\nmep high/1 level 5 down interval 10m
  bridge z\nport 1\nmep low/2 level 2 down interval 10m\nport 2\nmep high/2 level 5 up interval 10m
  port 3
  link a.1 z.1
  """

fn probe_lines(script: Str, doomed: (Size, Duration)? = none) -> List<Text> {
  report_of("{quiet}\n{script}", doomed)
    .lines()
    .filter(line => line.contains(" to "))
    .map(line => copy line)
}

test "a probe leaves its own endpoint's bridge, at its level and by the side that it faces" {
  kind = each("loopback", "trace")
  (from, to) = each(("low/1", "z.1"), ("high/1", "z.2"), ("low/2", "a.1"), ("high/2", "a.1"))
  expect probe_lines("at 1s {kind} {from} to {to}\nrun 2s")
    == ["1.002000  {kind} from {from} to {to}: reached in 2ms"]
}

test "each probe waits its own 5s, or until the run ends, though nothing else happens then" {
  script = """
    at 1s loopback high/1 to z.3
    at 2s loopback low/1 to z.3
    at 4s loopback high/2 to z.3
    run 8s
    """
  expect probe_lines(script) == [
    "6.000000  loopback from high/1 to z.3: not reached in 5s",
    "7.000000  loopback from low/1 to z.3: not reached in 5s",
    "8.000000  loopback from high/2 to z.3: not reached before the run ended",
  ]
}

test "a crash abandons only its own bridge's probes" {
  script = "at 1s loopback high/1 to z.3\nat 2s loopback high/2 to z.3\nrun 8s"
  expect probe_lines(script, doomed: (1, 2s)) == [
    "2.000000  loopback from high/2 to z.3: abandoned, as its bridge crashed",
    "6.000000  loopback from high/1 to z.3: not reached in 5s",
  ]
}

// A line of bridges is a row of ports. Each bridge has two, and a link joins its second to the next
// bridge's first.
type FewLevels = Int where 2 <= it <= 4
type Point = nothing | mip(FewLevels) | sends_left(FewLevels) | sends_right(FewLevels)
type Row = List<(Point, Point)> where it.size <= 5

// Walks along the row from the endpoint at `from`. Returns the endpoint that hears it, if any does,
// and whether the two have the same level.
fn listener(points: [Point], from: Size) -> (Size, Bool)? {
  (level, step) = match points[from] {
    :sends_left(level) => (level, -1)
    :sends_right(level) => (level, 1)
    :nothing | :mip(_) => return none
  }

  var at = from + step
  while points.get(at) is some(point) {
    match point {
      :mip(other) if other > level => return none
      :sends_left(other) if other >= level => return if step == 1 {
        (at, other == level)
      } else {
        none
      }
      :sends_right(other) if other >= level => return if step == -1 {
        (at, other == level)
      } else {
        none
      }
      else => at += step
    }
  }

  none
}

// The endpoint at position n is x/(n + 1), and its peer is the one at `peers[n]`.
fn row_file(points: [Point], peers: [Size?]) -> Text {
  var file = "run 2s\n"
  for at, point in points {
    is_first = at % 2 == 0
    if is_first { file.add("bridge b{at / 2}\n") }
    file.add("port {at % 2}\n")
    peer = if peers[at] is some(other) { "peers {other + 1}" } else { "" }
    (left, right) = if is_first { ("down", "up") } else { ("up", "down") }
    match point {
      :nothing => {}
      :mip(level) => file.add("mip level {level}\n")
      :sends_left(level) => file.add("mep x/{at + 1} level {level} {left} {peer}\n")
      :sends_right(level) => file.add("mep x/{at + 1} level {level} {right} {peer}\n")
    }

    if is_first and at > 0 { file.add("link b{at / 2 - 1}.1 b{at / 2}.0\n") }
  }

  file
}

test "any line of bridges converges just when a walk along it says so" (row: Row, victim: u8) {
  points = row.flat_map(pair => [pair.0, pair.1][..].map(point => point))
  var peers = List<Size?>.filled(points.size, none), is_leaky = false
  for from in 0..points.size {
    if listener(points, from) is some((at, is_same_level)) {
      if is_same_level { peers[at] = from } else { is_leaky = true }
    }
  }

  expect report_of(row_file(points, peers)).ends_with("run complete: converged") == not is_leaky

  // With one peer left out or swapped for a wrong one, it ends without converging.
  paired = List.filled_by(points.size, at => at).filter(at => peers[at] is not none)
  if paired.is_empty() { return }
  peers[paired[Int(victim) % paired.size]] = if victim < 128 { none } else { 99 }
  report = report_of(row_file(points, peers))
  expect report.contains("run complete: not converged at")
}
