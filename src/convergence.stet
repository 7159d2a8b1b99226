// Follows what each endpoint sees, from its bridge's notices.
import /share/cfm { EndpointId }
import /share/config { EndpointConfig, EndpointName }
import /share/notices { Fault, Notice }

// `strangers` has the faults that stand for a sender who shouldn't be heard at all.
type View {
  peers: Set<EndpointId>,
  seen: Set<EndpointId> = Set(),
  strangers: Set<Fault> = Set(),
  has_crashed: Bool = false,
}

fn View.is_exact(self) -> Bool {
  not @has_crashed and @strangers.is_empty() and @seen == @peers
}

spec fn sees_exactly_its_peers(view: View) -> Bool {
  not view.has_crashed
    and view.strangers.size == 0
    and every id: EndpointId { view.seen.has(id) == view.peers.has(id) }
}

table is_stranger(fault: Fault) -> Bool {
  :unexpected(_) or :cross_connect(_) or :wrong_interval(_) => true
  :lost(_) or :remote_defect(_)                             => false
}

fn View.note(edit self, notice: Notice) {
  match notice {
    :found(id) => @seen.add(id)
    :raised(:lost(id)) => @seen.swap_remove(id)
    :raised(fault) => if is_stranger(fault) { @strangers.add(fault) }
    :cleared(fault) => @strangers.swap_remove(fault)
  }
}

pub type Monitor { views: Map<EndpointName, View> = Map(), unsettled: Set<EndpointName> = Set() }
  claim every name, view in @views { @unsettled.has(name) == not view.is_exact() }
  claim every name in @unsettled { @views.has(name) }

pub fn Monitor.new() -> Monitor { Monitor {} }

pub fn Monitor.watch(edit self, endpoint: EndpointConfig) {
  claim @views.get(endpoint.name) is some(view)
    and view.seen.is_empty()
    and view.peers == Set.of(endpoint.peers)

  @views[endpoint.name] = View { peers: Set.of(endpoint.peers) }
  reassess(edit @unsettled, endpoint.name, @views[endpoint.name])
}

fn reassess(edit unsettled: Set<EndpointName>, name: EndpointName, view: View) {
  if view.is_exact() { unsettled.swap_remove(name) } else { unsettled.add(name) }
}

pub fn Monitor.note(edit self, name: EndpointName, notice: Notice) {
  // The news of a lost peer or of a stranger never leaves the network looking converged.
  claim if notice is :raised(:lost(id)) and @views[name].peers.has(id) { not @is_converged() }
  claim if notice is :raised(:unexpected(_) | :cross_connect(_) | :wrong_interval(_)) {
    not @is_converged()
  }

  @views[name].note(notice)
  reassess(edit @unsettled, name, @views[name])
}

// An endpoint whose bridge has crashed sees nothing, whatever it last said.
pub fn Monitor.note_crash(edit self, name: EndpointName) {
  claim not @is_converged()

  @views[name].has_crashed = true
  reassess(edit @unsettled, name, @views[name])
}

pub fn Monitor.is_converged(self) -> Bool {
  claim result == every _, view in @views { sees_exactly_its_peers(view) }

  @unsettled.is_empty()
}

// This ignores strangers.
pub fn Monitor.sees_every_peer(self, name: EndpointName) -> Bool {
  view = @views[name]
  not view.has_crashed and view.seen.has_all(view.peers)
}

// The endpoints that keep the network from converging, in the order of the topology file.
pub fn Monitor.holdouts(self) -> List<EndpointName> {
  @views.keys().filter(name => @unsettled.has(name))
}
