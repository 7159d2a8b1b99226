// Follows what each endpoint sees, from its bridge's notices.
import /share/cfm { EndpointId }
import /share/config { BridgeConfig, EndpointConfig, EndpointName }
import /share/notices { Fault, Notice, is_about_a_stranger, says_raised, says_seen }

// `strangers` has the faults that stand for a sender who shouldn't be heard at all.
type View {
  peers: Set<EndpointId>,
  seen: Set<EndpointId> = Set(),
  strangers: Set<Fault> = Set(),
  has_crashed: Bool = false,
  news: ProofOnly<List<Notice>> = proof_only([]),
}
  claim every id: EndpointId { @seen.has(id) == says_seen(@news, id) }
  claim every fault: Fault {
    @strangers.has(fault) == (is_about_a_stranger(fault) and says_raised(@news, fault))
  }

fn View.is_exact(self) -> Bool {
  claim result == (not @has_crashed and says_exactly(@news, @peers))

  not @has_crashed and @strangers.is_empty() and @seen == @peers
}

// Whether an endpoint's notices say that it sees all of these peers, and nobody else.
spec fn says_exactly(news: [Notice], peers: Set<EndpointId>) -> Bool {
  (every id: EndpointId { says_seen(news, id) == peers.has(id) }) and every fault: Fault {
    not (is_about_a_stranger(fault) and says_raised(news, fault))
  }
}

table is_stranger(fault: Fault) -> Bool {
  :unexpected(_) or :cross_connect(_) or :wrong_interval(_) => true
  :lost(_) or :remote_defect(_)                             => false
}

fn View.note(edit self, notice: Notice) {
  @news = proof_only(@news + [notice])
  match notice {
    :found(id) => @seen.add(id)
    :raised(:lost(id)) => @seen.swap_remove(id)
    :raised(fault) => if is_stranger(fault) { @strangers.add(fault) }
    :cleared(fault) => @strangers.swap_remove(fault)
  }
}

pub type Monitor { views: Map<EndpointName, View> = Map(), unsettled: Set<EndpointName> = Set() }
  claim every name, view in @views { @unsettled.has(name) == not view.is_exact() }
  claim every name in @unsettled { @views.has(name) }

pub spec fn Monitor.has_crashed(self, name: EndpointName) -> Bool {
  @views.get(name) is some(view) and view.has_crashed
}

pub spec fn Monitor.news(self, name: EndpointName) -> [Notice] {
  if @views.get(name) is some(view) { view.news } else { [] }
}

// Whether it judges this endpoint by the peers that the endpoint is configured with.
pub spec fn Monitor.expects_peers_of(self, endpoint: EndpointConfig) -> Bool {
  @views.get(endpoint.name) is some(view)
    and every id: EndpointId { view.peers.has(id) == endpoint.peers.has(id) }
}

// Whether the endpoint's bridge is running, and it has said that it sees just its configured peers.
pub spec fn Monitor.is_satisfied(self, endpoint: EndpointConfig) -> Bool {
  news = @news(endpoint.name)
  not @has_crashed(endpoint.name)
    and (every id: EndpointId { says_seen(news, id) == endpoint.peers.has(id) })
    and every fault: Fault {
      not (is_about_a_stranger(fault) and says_raised(news, fault))
    }
}

// Whether nothing has changed for any endpoint but this one.
spec fn differ_only_at(after: Monitor, before: Monitor, name: EndpointName) -> Bool {
  every other: EndpointName {
    other == name or identical(after.views.get(other), before.views.get(other))
  }
}

// The endpoints' names have to differ, as a topology file's do.
pub fn Monitor.new(bridges: [BridgeConfig]) -> Monitor {
  claim every bridge in bridges {
    every endpoint in bridge.endpoints() { result.expects_peers_of(endpoint) }
  }

  claim every name: EndpointName { result.news(name) == [] }

  var monitor = Monitor {}
  for bridge in bridges {
    for endpoint in bridge.endpoints() { monitor.watch(endpoint) }
  }

  monitor
}

fn Monitor.watch(edit self, endpoint: EndpointConfig) {
  require not @views.has(endpoint.name)

  claim @views.get(endpoint.name) is some(view)
    and view.seen.is_empty()
    and view.peers == Set.of(endpoint.peers)
    and view.news == []
    and not view.has_crashed
  claim differ_only_at(self, old self, endpoint.name)

  @views[endpoint.name] = View { peers: Set.of(endpoint.peers) }
  reassess(edit @unsettled, endpoint.name, @views[endpoint.name])
}

fn reassess(edit unsettled: Set<EndpointName>, name: EndpointName, view: View) {
  if view.is_exact() { unsettled.swap_remove(name) } else { unsettled.add(name) }
}

pub fn Monitor.note(edit self, name: EndpointName, notice: Notice) {
  claim @views[name].news == old @views[name].news + [notice]
  claim identical(@views[name].peers, old @views[name].peers)
  claim @views[name].has_crashed == old @views[name].has_crashed
  claim differ_only_at(self, old self, name)

  // The news of a lost peer or of a stranger never leaves the network looking converged.
  claim if notice is :raised(:lost(id)) and @views[name].peers.has(id) { not @is_converged() }
  claim if notice is :raised(:unexpected(_) | :cross_connect(_) | :wrong_interval(_)) {
    not @is_converged()
  }

  @views[name].note(notice)
  reassess(edit @unsettled, name, @views[name])
}

// An endpoint whose bridge has crashed sees nothing, whatever it last said.
pub fn Monitor.note_crash(edit self, name: EndpointName) {
  claim identical(@views[name], View { ..old @views[name], has_crashed: true })
  claim differ_only_at(self, old self, name)
  claim not @is_converged()

  @views[name].has_crashed = true
  reassess(edit @unsettled, name, @views[name])
}

pub fn Monitor.is_converged(self) -> Bool {
  claim result
    == every _, view in @views { not view.has_crashed and says_exactly(view.news, view.peers) }

  claim every endpoint: EndpointConfig {
    if result and @expects_peers_of(endpoint) { @is_satisfied(endpoint) }
  }

  @unsettled.is_empty()
}

// This ignores strangers.
pub fn Monitor.sees_every_peer(self, name: EndpointName) -> Bool {
  claim result
    == (not @views[name].has_crashed
      and every id in @views[name].peers { says_seen(@views[name].news, id) })

  view = @views[name]
  not view.has_crashed and view.seen.has_all(view.peers)
}

// The endpoints that keep the network from converging, in the order of the topology file.
pub fn Monitor.holdouts(self) -> List<EndpointName> {
  claim every name: EndpointName {
    result.has(name) == (@views.get(name) is some(view) and not view.is_exact())
  }

  @views.keys().filter(name => @unsettled.has(name))
}
