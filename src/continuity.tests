// Checks what the lab reports of generated networks against a slow model, which follows each
// continuity check through the network by itself. Times are in microseconds.
import random
import ./events { Entry, describe }
import ./networks { Mep, Network, Port, generate, run_in_process }

// Endpoints are known by their ids, which differ throughout a generated network.
data Hearing { listener: Int, sender: Mep, sent: Int, at: Int }

type Point = down(Mep) | mip(Int) | up(Mep)

// A port's points, from its wire to its fabric.
fn points_of(port: Port) -> List<Point> {
  meps = port.meps.sorted_by(mep => mep.level)
  meps.filter(mep => not mep.is_up).map(mep => Point.down(mep))
    + port.mips.map(level => Point.mip(level))
    + meps.filter(mep => mep.is_up).reversed().map(mep => Point.up(mep))
}

// `sent` is when the check that's being followed set out.
type Walk { network: Network, blocked: Set<Int>, sent: Int = 0, heard: List<Hearing> = [] }

fn Walk.cross_port(edit self, port: Int, is_inward: Bool, sender: Mep, at: Int) {
  points = points_of(@network.ports[port])
  for point in if is_inward { points } else { points.reversed() } {
    match point {
      :mip(level) => if level > sender.level { return }
      :down(mep) | :up(mep) => if mep.level >= sender.level {
        if mep.is_up != is_inward {
          @heard.push(Hearing { listener: mep.id, sender, sent: @sent, at })
        }

        return
      }
    }
  }

  @leave_port(port, is_inward, sender, at)
}

fn Walk.leave_port(edit self, port: Int, is_inward: Bool, sender: Mep, at: Int) {
  if is_inward {
    for other in 0..@network.ports.size {
      is_sibling = other != port and @network.ports[other].bridge == @network.ports[port].bridge
      if is_sibling and not @blocked.has(port) and not @blocked.has(other) {
        @cross_port(other, false, sender, at)
      }
    }
  } else if @network.wires.first_where(wire => wire.far_end(port) is not none) is some(wire) {
    far_end = wire.far_end(port) else panic("the wire is this port's")
    if wire.loss == 0 and wire.is_whole_for(at) and at + wire.delay <= @network.end {
      @cross_port(far_end, true, sender, at + wire.delay)
    }
  }
}

// Each wire has to lose all of its frames or none.
fn hearings(network: Network) -> List<Hearing> {
  var walk = Walk { network, blocked: Set() }
  for index, wire in network.wires {
    if network.closes_loop(index) { walk.blocked.extend([wire.ends.0, wire.ends.1]) }
  }

  for number, port in network.ports {
    for mep in port.meps {
      for count in 0..=network.end / mep.period {
        walk.sent = count * mep.period
        walk.leave_port(number, mep.is_up, mep, walk.sent)
      }
    }
  }

  walk.heard
}

fn lifetime(mep: Mep) -> Int { mep.period * 35 / 10 }

// What an endpoint makes of the checks that it has heard by `now`. It leaves out remote defects.
data Outlook { sees_every_peer: Bool, has_stranger: Bool, faults: Set<Text> }

fn outlook(mep: Mep, heard: [Hearing], now: Int) -> Outlook {
  var seen = Set<Int>(), faults = Set<Text>()
  for hearing in heard {
    sender = hearing.sender
    if hearing.listener != mep.id or not (hearing.at <= now < hearing.at + lifetime(sender)) {
      continue
    }

    if sender.association != mep.association or sender.level != mep.level {
      faults.add("cross-connect from {sender.association}/{sender.id} at level {sender.level}")
    } else if not mep.peers.has(sender.id) {
      faults.add("unexpected endpoint {sender.id}")
    } else if sender.period != mep.period {
      faults.add("wrong interval from peer {sender.id}")
    } else {
      seen.add(sender.id)
    }
  }

  has_stranger = not faults.is_empty()
  missing = mep.peers.filter(id => not seen.has(id))
  if now >= lifetime(mep) {
    faults.extend(missing.map(id => "loss of continuity with peer {id}"))
  }

  Outlook { sees_every_peer: missing.is_empty(), has_stranger, faults }
}

// Whether the latest check from a peer says that it has a fault. That's none if it turns on what
// the peer heard at the very instant of sending, which may have come before or after.
fn sees_defect(mep: Mep, peer: Int, heard: [Hearing], now: Int) -> Bool? {
  latest = heard.last_where(
    each => each.listener == mep.id and each.sender.id == peer and each.at <= now
  ) else return false
  sender = latest.sender
  is_alike =
    (sender.association, sender.level, sender.period) == (mep.association, mep.level, mep.period)
  if not is_alike or now >= latest.at + lifetime(mep) { return false }

  earlier = heard.filter(each => each.listener == peer and each.at < latest.sent)
  before = outlook(sender, earlier, latest.sent).faults
  after = outlook(sender, heard, latest.sent).faults
  if before.has_any(after) {
    true
  } else if before.is_empty() and after.is_empty() {
    false
  } else {
    none
  }
}

// A peer that's lost at this very instant counts, since frames come before timers.
fn has_lately_heard(mep: Mep, peer: Int, heard: [Hearing], now: Int) -> Bool {
  heard.any(
    each => each.listener == mep.id
      and each.sender.id == peer
      and each.at <= now <= each.at + lifetime(mep)
  )
}

// An endpoint's peers are most of those of its association and level that it ever hears.
fn generate_with_peers(seed: Int) -> Network {
  var rng = random.new(seed)
  var network = generate(edit rng, [0, 0, 0, 0, 0, 0, 0, 100], 160_000)
  heard = hearings(network)
  for edit port in network.ports {
    for edit mep in port.meps {
      senders = heard.filter(each => each.listener == mep.id).map(each => each.sender)
      alike =
        senders.filter(each => each.association == mep.association and each.level == mep.level)
      for id in Set.of(alike.map(each => each.id)) {
        if rng.below(10) > 0 { mep.peers.push(id) }
      }

      if rng.below(40) == 0 { mep.peers.push(99) }
    }
  }

  network
}

// What a reader of the report would believe so far. Faults are by endpoint.
type Belief {
  faults: Map<Int, Set<Text>> = Map(),
  defects: Set<(Int, Int)> = Set(),  // An endpoint, and the peer that has the defect.
  has_seen_peers: Set<Int> = Set(),
  is_converged: Bool = false,
}

// No line may repeat what's known already.
fn Belief.read(edit self, entry: Entry) {
  match entry.event {
    :raised(name, :remote_defect(peer)) => expect @defects.add((name.id, peer))
    :cleared(name, :remote_defect(peer)) => expect @defects.swap_remove((name.id, peer))
    :raised(name, fault) => expect @faults.get_or_insert(name.id, Set()).add(describe(fault))
    :cleared(name, fault) => expect @faults[name.id].swap_remove(describe(fault))
    :sees_every_peer(name) => expect @has_seen_peers.add(name.id)
    :converged => expect not replace(edit @is_converged, true)
    :diverged => expect replace(edit @is_converged, false)
    :blocked(_) | :cut(_) | :restored(_) | :probed(_) | :crashed(_, _) => {}
  }
}

// Compares the report with the model at each time when either could change. Returns the report.
fn check_report(seed: Int) -> Text {
  network = generate_with_peers(seed)
  meps = network.ports.sorted_by(port => port.bridge).flat_map(port => port.meps)
  heard = hearings(network)
  run = run_in_process(network.file())

  var times = Set.of([0] + run.entries.map(entry => entry.at.micros()) + meps.map(lifetime))
  for hearing in heard {
    times.extend([hearing.at, hearing.at + lifetime(hearing.sender)])
  }

  var belief = Belief {}, holdouts = List<Mep>()
  for now in times.keys().filter(time => time <= network.end).sorted() {
    for entry in run.entries {
      if entry.at.micros() == now { belief.read(entry) }
    }

    holdouts.clear()
    for mep in meps {
      Outlook { sees_every_peer, has_stranger, faults } = outlook(mep, heard, now)
      expect (belief.faults.get(mep.id) else Set()) == faults
      for peer in mep.peers {
        if sees_defect(mep, peer, heard, now) is some(has_defect) {
          expect belief.defects.has((mep.id, peer)) == has_defect
        }
      }

      if sees_every_peer {
        expect belief.has_seen_peers.has(mep.id) == not mep.peers.is_empty()
      }

      if has_stranger or not sees_every_peer { holdouts.push(mep) }
    }

    expect belief.is_converged == holdouts.is_empty()
  }

  for entry in run.entries {
    :sees_every_peer(name) = entry.event else continue
    mep = meps.first_where(each => each.id == name.id) else panic("it's one of the network's")
    expect mep.peers.all(peer => has_lately_heard(mep, peer, heard, entry.at.micros()))
  }

  names = holdouts.map(mep => "{mep.association}/{mep.id}").join(", ")
  ending = if holdouts.is_empty() { "converged" } else { "not converged at {names}" }
  expect run.verdict == "run complete: {ending}"
  run.lines().join("\n")
}

test "faults and convergence are reported just when the model has them" (seed: Int) {
  _ = check_report(seed)
}

test "the same holds of 300 fixed networks, among which every kind of event is common" {
  reports = List.filled_by(300, seed => check_report(seed))
  kinds = [
    "would close a loop",
    "sees every expected peer",
    "convergence is lost",
    "clears: loss of continuity",
    "clears: remote defect",
    "clears: unexpected endpoint",
    "clears: wrong interval",
    "clears: cross-connect",
    "run complete: converged",
    "run complete: not converged",
  ]
  expect kinds.filter(kind => reports.count(report => report.contains(kind)) < 10) == []
}
