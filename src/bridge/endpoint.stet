// A maintenance endpoint's continuity checks. A time is a Duration since the start of the run.
import /share/cfm { EndpointId, Level }
import /share/config { EndpointConfig, EndpointName }
import /share/notices { Fault, Notice, Stranger, is_about_a_stranger, says_raised, says_seen }
import ./frames { Continuity }

type Peer = awaited(deadline: Duration) | seen(deadline: Duration, has_defect: Bool) | lost

table Peer.deadline(self) -> Duration? {
  :awaited(at) or :seen(at, _) => at
  :lost                        => none
}

pub type Endpoint {
  pub readonly config: EndpointConfig,
  peers: Map<EndpointId, Peer>,

  // The faults that a wrong continuity check raised, and when each clears if no other comes.
  intrusions: Map<Fault, Duration> = Map(),
  next_check: Duration = 0s,
  sequence: u32 = 0,
  notices: List<Notice> = [],
  taken: ProofOnly<List<Notice>> = proof_only([]),
}
  claim every id: EndpointId { @peers.has(id) == @config.peers.has(id) }
  claim every fault, _ in @intrusions { is_about_a_stranger(fault) }
  claim every method { @config == old @config }

  // Its notices so far say just which peers it sees, and which faults it has.
  claim every id: EndpointId {
    says_seen(@taken + @notices, id) == (@peers.get(id) is some(:seen(_, _)))
  }

  claim every fault: Fault {
    says_raised(@taken + @notices, fault) == has_fault(@peers, @intrusions, fault)
  }

spec fn has_fault(
  peers: Map<EndpointId, Peer>,
  intrusions: Map<Fault, Duration>,
  fault: Fault,
) -> Bool {
  match fault {
    :lost(id) => peers.get(id) is some(:lost)
    :remote_defect(id) => peers.get(id) is some(:seen(_, true))
    :wrong_interval(_) | :unexpected(_) | :cross_connect(_) => intrusions.has(fault)
  }
}

// Whether the check is from one of the endpoint's peers, and agrees with how it's configured.
spec fn is_expected(config: EndpointConfig, check: Continuity, level: Level) -> Bool {
  config.peers.has(check.sender)
    and check.association == config.name.association
    and level == config.level
    and check.interval == config.interval
}

// The fault that the standard gives for a check that isn't expected.
spec fn fault_for(config: EndpointConfig, check: Continuity, level: Level) -> Fault {
  name = EndpointName { association: check.association, id: check.sender }
  if check.association == config.name.association and level == config.level {
    if config.peers.has(check.sender) {
      :wrong_interval(check.sender)
    } else {
      :unexpected(check.sender)
    }
  } else {
    :cross_connect(Stranger { name, level })
  }
}

pub fn Endpoint.new(config: EndpointConfig) -> Endpoint {
  claim result.config == config and result.taken == [] and result.intrusions.is_empty()
  claim every _, peer in result.peers { peer == :awaited(config.interval.lifetime()) }

  deadline = config.interval.lifetime()
  Endpoint { config, peers: Map.of(config.peers, id => (id, Peer.awaited(deadline))) }
}

pub spec fn Endpoint.pending(self) -> [Notice] { @notices }

// Returns what has happened since the last call.
pub fn Endpoint.take_notices(edit self) -> List<Notice> {
  claim result == old @notices and @taken == old @taken + result and @notices.is_empty()
  claim identical(self, Endpoint { ..old self, notices: @notices, taken: @taken })

  @taken = proof_only(@taken + @notices)
  replace(edit @notices, [])
}

// Returns the fault that a check raises, or none if it's a good one from a configured peer.
fn Endpoint.intrusion(self, check: Continuity, level: Level) -> Fault? {
  if level != @config.level or check.association != @config.name.association {
    name = EndpointName { association: check.association, id: check.sender }
    return :cross_connect(Stranger { name, level })
  }

  if not @peers.has(check.sender) { return :unexpected(check.sender) }
  if check.interval != @config.interval { return :wrong_interval(check.sender) }
  none
}

pub fn Endpoint.hear(edit self, check: Continuity, level: Level, now: Duration) {
  spec is_peer = is_expected(old @config, check, level)
  spec until = now + check.interval.lifetime()

  claim @taken == old @taken

  // The sender is remembered for a lifetime, as a peer or else as a stranger. Nobody else changes.
  claim every id: EndpointId {
    @peers.get(id)
      == if is_peer and id == check.sender {
        :seen(until, check.has_defect)
      } else {
        (old @peers).get(id)
      }
  }

  claim every fault: Fault {
    @intrusions.get(fault)
      == if not is_peer and fault == fault_for(@config, check, level) {
        until
      } else {
        (old @intrusions).get(fault)
      }
  }

  deadline = now + check.interval.lifetime()
  if @intrusion(check, level) is some(fault) {
    if not @intrusions.has(fault) { @notices.push(:raised(fault)) }
    @intrusions[fault] = deadline
    return
  }

  id = check.sender
  before = replace(edit @peers[id], :seen(deadline, check.has_defect))
  if before is :lost { @notices.push(:cleared(:lost(id))) }
  if before is not :seen(_, _) { @notices.push(:found(id)) }

  had_defect = before is :seen(_, true)
  if check.has_defect and not had_defect { @notices.push(:raised(:remote_defect(id))) }
  if had_defect and not check.has_defect { @notices.push(:cleared(:remote_defect(id))) }
}

// Forgets the senders that have been silent for too long.
pub fn Endpoint.expire(edit self, now: Duration) {
  claim @taken == old @taken

  // Each sender is forgotten at its own deadline, and no sooner.
  claim every id, peer in old @peers {
    @peers[id] == if peer.deadline() is some(deadline) and deadline <= now { :lost } else { peer }
  }

  claim every fault: Fault {
    @intrusions.get(fault)
      == if (old @intrusions).get(fault) is some(deadline) and deadline > now {
        deadline
      } else {
        none
      }
  }

  for id, edit peer in @peers {
    invariant every fault: Fault {
      says_raised(@taken + @notices, fault) == has_fault(@peers, @intrusions, fault)
    }

    if peer.deadline() is some(deadline) and deadline <= now {
      @notices.push(:raised(:lost(id)))
      if peer is :seen(_, true) { @notices.push(:cleared(:remote_defect(id))) }
      peer = :lost
    }
  }

  for fault, deadline in @intrusions {
    invariant every each: Fault {
      is_cleared = @intrusions.get(each) is some(until) and until <= now and not _rest.has(each)
      says_raised(@taken + @notices, each)
        == (has_fault(@peers, @intrusions, each) and not is_cleared)
    }

    if deadline <= now { @notices.push(:cleared(fault)) }
  }

  @intrusions.retain((_, deadline) => deadline > now)
}

// Returns the continuity check to send, if one is due.
pub fn Endpoint.due_check(edit self, now: Duration) -> Continuity? {
  claim identical(self, Endpoint { ..old self, next_check: @next_check, sequence: @sequence })
  claim (result is none) == (now < old @next_check)
  claim @next_check == if result is none { old @next_check } else { now + @config.interval.period }

  // It reports a defect just if it has a fault of its own.
  claim if result is some(check) {
    check.has_defect == ((any _, peer in @peers { peer is :lost }) or @intrusions.size > 0)
  }

  if now < @next_check { return none }
  @next_check = now + @config.interval.period
  @sequence = @sequence +% 1  // The standard's counter wraps.

  // A peer's defect isn't passed on, or two endpoints would keep each other's raised forever.
  has_defect = not @intrusions.is_empty() or @peers.any((_, peer) => peer is :lost)
  Continuity {
    association: @config.name.association,
    sender: @config.name.id,
    interval: @config.interval,
    sequence: @sequence,
    has_defect,
  }
}

// The next time at which `expire` or `due_check` has something to do.
pub fn Endpoint.next_wake(self) -> Duration {
  // It sleeps through no deadline, and doesn't wake for nothing.
  claim result <= @next_check
  claim every _, peer in @peers {
    if peer.deadline() is some(deadline) { result <= deadline }
  }

  claim every _, deadline in @intrusions { result <= deadline }
  claim result == @next_check
    or (any _, peer in @peers { peer.deadline() == result })
    or any _, deadline in @intrusions { deadline == result }

  var soonest = @next_check
  for _, peer in @peers {
    if peer.deadline() is some(deadline) { soonest = min(soonest, deadline) }
  }

  for _, deadline in @intrusions { soonest = min(soonest, deadline) }
  soonest
}
