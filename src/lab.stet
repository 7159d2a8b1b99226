// The state of a run. It does no input or output, and its clock jumps from one event to the next.
//
// A run is a series of rounds. In each, the bridges that have something to do take a turn.
import /share/cfm { Address, ProbeId }
import /share/config { EndpointName }
import /share/protocol { Answer, Order, PortFrame, Report, Turn, notices_of }
import ./convergence { Monitor }
import ./events { Entry, Event }
import ./probes { Ending, Finished, Probe, Probes }
import ./relay { Relay }
import ./topology { PortId, Request, Step, Topology }

pub type Lab {
  topology: Topology,
  relay: Relay,
  monitor: Monitor,
  probes: Probes = Probes(),
  port_names: Map<Address, Text>,
  wakes: List<Duration?>,             // When each bridge's next turn is due.
  awaiting_peers: Set<EndpointName>,  // The endpoints that haven't yet seen every peer.
  now: Duration = 0s,
  steps_done: Size = 0,
  is_converged: Bool = false,  // As last reported.
  crashed: List<Size> = [],
  entries: List<Entry> = [],
}
  // Nothing makes an incomplete run complete again.
  claim every method { (old @crashed).is_prefix_of(@crashed) }
  claim every method { identical(@topology, old @topology) }

  // However an entry is made, none says "converged" unless that's so.
  claim every method {
    @all_see_their_peers() or convergences(@entries) <= convergences(old @entries)
  }

  // The relay has the topology's links, and has cut just those that the script has so far.
  claim @relay.has_links(@topology.links) and @steps_done <= @topology.script.size
  claim every link: Size {
    @relay.is_cut(link) == leaves_cut(@topology.script[..@steps_done], link)
  }

  // No endpoint is overlooked, and each is judged by the peers that it's configured with.
  claim every bridge in @topology.bridges {
    every endpoint in bridge.endpoints() { @monitor.expects_peers_of(endpoint) }
  }

  // Once a bridge has crashed, what any of its endpoints last said no longer counts.
  claim every bridge in @crashed {
    bridge < @topology.bridges.size and every endpoint in @topology.bridges[bridge].endpoints() {
      @monitor.has_crashed(endpoint.name)
    }
  }

spec fn convergences(entries: [Entry]) -> Int { entries.count(entry => entry.event is :converged) }

spec fn leaves_cut(steps: [Step], link: Size) -> Bool {
  latest = steps.last() else return false
  if latest.action == :cut(link) { return true }
  latest.action != :restore(link) and leaves_cut(steps[..steps.size - 1], link)
}

// Whether every endpoint in the topology is on a running bridge, and has said that it sees exactly
// its configured peers.
spec fn Lab.all_see_their_peers(self) -> Bool {
  every index, bridge in @topology.bridges {
    every endpoint in bridge.endpoints() {
      not @crashed.has(index) and @monitor.is_satisfied(endpoint)
    }
  }
}

pub fn Lab.new(topology: Topology) -> Lab {
  claim identical(result.topology, topology) and result.is_complete()
  claim every name: EndpointName { result.monitor.news(name) == [] }

  var lab = Lab {
    topology,
    relay: Relay(topology.links, topology.seed),
    monitor: Monitor(topology.bridges),
    port_names: topology.port_names(),
    wakes: List.filled(topology.bridges.size, some(0s)),
    awaiting_peers: Set(),
  }

  for endpoint in topology.bridges.flat_map(bridge => bridge.endpoints()) {
    if not endpoint.peers.is_empty() { lab.awaiting_peers.add(endpoint.name) }
  }

  for index, link in topology.links {
    if topology.port(link.a).is_blocked { lab.report(:blocked(topology.link_name(index))) }
  }

  lab
}

fn Lab.report(edit self, take event: Event) {
  proved require if event is :converged { @monitor.is_converged() and @all_see_their_peers() }
  proved require if event is :sees_every_peer(name) { @monitor.sees_every_peer(name) }

  @entries.push(Entry { at: @now, event })
}

// Returns what has happened since the last call.
pub fn Lab.take_entries(edit self) -> List<Entry> { replace(edit @entries, []) }

// The time of the next round, or none if the run is over.
pub fn Lab.next_round(self) -> Duration? {
  // The clock jumps over nothing that's due within the run.
  claim if result is some(time) { time <= @topology.end }
  claim every wake in @wakes { is_in_time(result, wake, @topology.end) }
  claim is_in_time(result, @topology.script.get(@steps_done)?.at, @topology.end)
  claim is_in_time(result, @relay.next_arrival(), @topology.end)
  claim is_in_time(result, @probes.next_deadline(), @topology.end)

  times = [
    @topology.script.get(@steps_done)?.at,
    @relay.next_arrival(),
    @probes.next_deadline(),
    @wakes.filter_map(wake => wake).min(),
  ]
  soonest = try times.filter_map(time => time).min()
  if soonest <= @topology.end { soonest } else { none }
}

spec fn is_in_time(round: Duration?, due: Duration?, end: Duration) -> Bool {
  if due is some(deadline) and deadline <= end {
    round is some(time) and time <= deadline
  } else {
    true
  }
}

// Returns the turns to hand out, by bridge. The script comes first, so a frame that would arrive
// just as its link is cut doesn't.
pub fn Lab.begin_round(edit self, now: Duration) -> Map<Size, Turn> {
  // A bridge gets only the frames that the relay was carrying to it, each on the right port, and
  // none from a link that the script has just cut.
  claim every bridge, turn in result {
    every frame in turn.frames { has_arrived(frame, bridge, old @relay, @relay, now) }
  }

  // No step or frame that's due is kept waiting.
  claim if @topology.script.get(@steps_done) is some(step) { step.at > now }
  claim every flight in @relay.in_flight() { flight.arrives > now }

  @now = now
  var turns = Map<Size, Turn>()
  idle = Turn { now_us: now.micros() }
  while @topology.script.get(@steps_done) is some(step) and step.at <= now {
    invariant every _, turn in turns { turn.frames.is_empty() }

    @steps_done += 1
    match step.action {
      :cut(link) => {
        @relay.cut(link)
        @report(:cut(@topology.link_name(link)))
      }
      :restore(link) => {
        @relay.restore(link)
        @report(:restored(@topology.link_name(link)))
      }
      :probe(request) =>
        turns.get_or_insert(request.bridge, idle).orders.push(@begin_probe(request))
    }
  }

  while @relay.deliver(now) is some(flight) {
    invariant every key, turn in turns {
      every frame in turn.frames { has_arrived(frame, key, old @relay, @relay, now) }
    }

    invariant every each in @relay.in_flight() {
      any before in old @relay.in_flight() { identical(before, each) }
    }

    arrival = PortFrame { port: flight.to.port, bytes: flight.bytes }
    turns.get_or_insert(flight.to.bridge, idle).frames.push(arrival)
  }

  for bridge, wake in @wakes {
    if wake is some(time) and time <= now and not turns.has(bridge) { turns[bridge] = idle }
  }

  for bridge in turns.keys().filter(bridge => @crashed.has(bridge)) {
    invariant every key, turn in turns {
      every frame in turn.frames { has_arrived(frame, key, old @relay, @relay, now) }
    }

    @finish_probes(turns[bridge].orders.map(order => order.probe), :bridge_crashed)
    turns.swap_remove(bridge)
  }

  turns
}

spec fn has_arrived(
  frame: PortFrame,
  bridge: Size,
  before: Relay,
  after: Relay,
  now: Duration,
) -> Bool {
  any flight in before.in_flight() {
    flight.to.bridge == bridge
      and flight.to.port == frame.port
      and flight.bytes == frame.bytes
      and flight.arrives <= now
      and after.is_open_to(flight)
  }
}

fn Lab.begin_probe(edit self, request: Request) -> Order {
  Request { kind, from, bridge, to } = request
  probe = @probes.begin(Probe { kind, from, bridge, to: @topology.port_name(to), sent: @now })
  Order { probe, kind, from, target: @topology.port(to).address }
}

fn Lab.finish_probes(edit self, ids: [ProbeId], ending: Ending) {
  proved require ending is not :reached

  @report_probes(ids.map(id => @probes.finish(id, ending)))
}

fn Lab.report_probes(edit self, take probes: List<Finished>) {
  claim identical(self, Lab { ..old self, entries: @entries })
  claim (old @entries).is_prefix_of(@entries)

  for finished in take probes { @report(:probed(finished)) }
}

pub fn Lab.accept(edit self, bridge: Size, take answer: Answer) {
  // The relay is given only what this bridge sent, as coming from the port that it named.
  claim every flight in @relay.in_flight() {
    (any before in old @relay.in_flight() { identical(before, flight) })
      or any frame in (old answer).frames {
        flight.from.bridge == bridge
          and flight.from.port == frame.port
          and flight.bytes == frame.bytes
      }
  }

  // Each notice is entered under its own endpoint, once and in order.
  claim every name: EndpointName {
    @monitor.news(name) == old @monitor.news(name) + notices_of((old answer).reports, name)
  }

  // Every bridge has a turn at the run's end, which is how one that has quit is found out.
  claim if @now < @topology.end { @wakes[bridge] is some(wake) and wake <= @topology.end }

  Answer { frames, reports, replies, wake_us } = take answer
  asked = wake_us.map(micros => micros * 1us) else @topology.end
  @wakes[bridge] = if @now < @topology.end { min(asked, @topology.end) } else { none }
  for frame in take frames {
    @relay.send(PortId { bridge, port: frame.port }, frame.bytes, @now)
  }

  for at, report in reports {
    invariant every name: EndpointName {
      @monitor.news(name) == old @monitor.news(name) + notices_of(reports[..at], name)
    }

    @note(report)
  }

  for reply in replies {
    invariant convergences(@entries) == convergences(old @entries)

    port = @port_names.get(reply.from) else "the unknown address {reply.from.hex(12)}"
    if @probes.hear(bridge, reply, port, @now) is some(finished) { @report(:probed(finished)) }
  }
}

fn Lab.note(edit self, report: Report) {
  claim every other: EndpointName {
    @monitor.news(other)
      == old @monitor.news(other) + if other == report.endpoint { [report.notice] } else { [] }
  }

  claim convergences(@entries) == convergences(old @entries)

  name = report.endpoint
  @monitor.note(name, report.notice)
  match report.notice {
    :found(_) => if @monitor.sees_every_peer(name) and @awaiting_peers.swap_remove(name) {
      @report(:sees_every_peer(name))
    }
    :raised(fault) => @report(:raised(name, fault))
    :cleared(fault) => @report(:cleared(name, fault))
  }
}

// The run goes on without the bridge, so that the others can be seen to notice.
pub fn Lab.lose_bridge(edit self, bridge: Size, reason: Str) {
  claim not @is_complete() and @crashed == old @crashed + [bridge]
  claim any entry in @entries {
    entry.event is :crashed(name, _) and name == @topology.bridges[bridge].name
  }

  for endpoint in @topology.bridges[bridge].endpoints() { @monitor.note_crash(endpoint.name) }
  @wakes[bridge] = none
  @crashed.push(bridge)
  @report(:crashed(@topology.bridges[bridge].name, reason))
  @finish_probes(@probes.waiting_where(probe => probe.bridge == bridge), :bridge_crashed)
}

// A link with no delay takes another round to deliver, so nothing is judged until that's over.
pub fn Lab.end_round(edit self) {
  // Each gain or loss of convergence is reported.
  claim @relay.next_arrival() == @now or @is_converged == @monitor.is_converged()
  claim if @is_converged != old @is_converged {
    @entries.last() is some(entry)
      and entry.at == @now
      and entry.event == if @is_converged { :converged } else { :diverged }
  }

  if @relay.next_arrival() == @now { return }
  @report_probes(@probes.expire(@now))
  if @monitor.is_converged() == @is_converged { return }
  @is_converged = not @is_converged
  @report(if @is_converged { :converged } else { :diverged })
}

pub fn Lab.end_run(edit self) {
  @now = @topology.end
  @finish_probes(@probes.waiting_where(_ => true), :run_ended)
}

pub fn Lab.is_complete(self) -> Bool { @crashed.is_empty() }

pub spec fn Lab.has_lost(self, bridge: Size) -> Bool { @crashed.has(bridge) }

// The report's last line.
pub fn Lab.verdict(self) -> Text {
  claim result.starts_with("run incomplete") == not @is_complete()
  claim if result == "run complete: converged" {
    @monitor.is_converged() and @all_see_their_peers()
  }

  if not @is_complete() {
    names = @crashed.map(bridge => @topology.bridges[bridge].name)
    return "run incomplete: {names.join(", ")} crashed"
  }

  if @monitor.is_converged() { return "run complete: converged" }
  names = @monitor.holdouts().map(name => "{name}")
  "run complete: not converged at {names.join(", ")}"
}
