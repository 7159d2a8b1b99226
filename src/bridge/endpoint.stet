// A maintenance endpoint's continuity checks. A time is a Duration since the start of the run.
import /share/cfm { EndpointId, Level }
import /share/config { EndpointConfig, EndpointName }
import /share/notices { Fault, Notice, Stranger }
import ./frames { Continuity }

type Peer = awaited(deadline: Duration) | seen(deadline: Duration, has_defect: Bool) | lost

table Peer.deadline(self) -> Duration? {
  :awaited(at) or :seen(at, _) => at
  :lost                        => none
}

pub type Endpoint {
  pub readonly config: EndpointConfig,
  peers: Map<EndpointId, Peer>,

  // The faults that a wrong continuity check raised, and when each clears if no other comes.
  intrusions: Map<Fault, Duration> = Map(),
  next_check: Duration = 0s,
  sequence: u32 = 0,
  notices: List<Notice> = [],
}

pub fn Endpoint.new(config: EndpointConfig) -> Endpoint {
  deadline = config.interval.lifetime()
  Endpoint { config, peers: Map.of(config.peers, id => (id, Peer.awaited(deadline))) }
}

// Returns what has happened since the last call.
pub fn Endpoint.take_notices(edit self) -> List<Notice> { replace(edit @notices, []) }

// Returns the fault that a check raises, or none if it's a good one from a configured peer.
fn Endpoint.intrusion(self, check: Continuity, level: Level) -> Fault? {
  if level != @config.level or check.association != @config.name.association {
    name = EndpointName { association: check.association, id: check.sender }
    return :cross_connect(Stranger { name, level })
  }

  if not @peers.has(check.sender) { return :unexpected(check.sender) }
  if check.interval != @config.interval { return :wrong_interval(check.sender) }
  none
}

pub fn Endpoint.hear(edit self, check: Continuity, level: Level, now: Duration) {
  deadline = now + check.interval.lifetime()
  if @intrusion(check, level) is some(fault) {
    if not @intrusions.has(fault) { @notices.push(:raised(fault)) }
    @intrusions[fault] = deadline
    return
  }

  id = check.sender
  before = replace(edit @peers[id], :seen(deadline, check.has_defect))
  if before is :lost { @notices.push(:cleared(:lost(id))) }
  if before is not :seen(_, _) { @notices.push(:found(id)) }

  had_defect = before is :seen(_, true)
  if check.has_defect and not had_defect { @notices.push(:raised(:remote_defect(id))) }
  if had_defect and not check.has_defect { @notices.push(:cleared(:remote_defect(id))) }
}

// Forgets the senders that have been silent for too long.
pub fn Endpoint.expire(edit self, now: Duration) {
  for id, edit peer in @peers {
    if peer.deadline() is some(deadline) and deadline <= now {
      @notices.push(:raised(:lost(id)))
      if peer is :seen(_, true) { @notices.push(:cleared(:remote_defect(id))) }
      peer = :lost
    }
  }

  for fault, deadline in @intrusions {
    if deadline <= now { @notices.push(:cleared(fault)) }
  }

  @intrusions.retain((_, deadline) => deadline > now)
}

// Returns the continuity check to send, if one is due.
pub fn Endpoint.due_check(edit self, now: Duration) -> Continuity? {
  if now < @next_check { return none }
  @next_check = now + @config.interval.period
  @sequence = @sequence +% 1  // The standard's counter wraps.

  // A peer's defect isn't passed on, or two endpoints would keep each other's raised forever.
  has_defect = not @intrusions.is_empty() or @peers.any((_, peer) => peer is :lost)
  Continuity {
    association: @config.name.association,
    sender: @config.name.id,
    interval: @config.interval,
    sequence: @sequence,
    has_defect,
  }
}

// The next time at which `expire` or `due_check` has something to do.
pub fn Endpoint.next_wake(self) -> Duration {
  var soonest = @next_check
  for _, peer in @peers {
    if peer.deadline() is some(deadline) { soonest = min(soonest, deadline) }
  }

  for _, deadline in @intrusions { soonest = min(soonest, deadline) }
  soonest
}
