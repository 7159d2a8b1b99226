// What an endpoint has to tell the lab.
import ./cfm { EndpointId, Level }
import ./config { EndpointName }

pub type Notice =
  | found(EndpointId)  // It sees this peer, from now until it raises `lost` for it.
  | raised(Fault)
  | cleared(Fault)

pub type Fault =
  | lost(EndpointId)            // This peer has been silent for three and a half intervals.
  | remote_defect(EndpointId)   // This peer says that it has a fault.
  | wrong_interval(EndpointId)  // This peer sends at another interval.
  | unexpected(EndpointId)      // This sender is in the association, but isn't a configured peer.
  | cross_connect(Stranger)     // This sender is in another association, or at a lower level.

pub data Stranger { name: EndpointName, level: Level }

// What an endpoint's notices so far say. The bridge's proofs and the lab's meet in these terms.

// Whether the latest word on this peer is that it was found.
pub spec fn says_seen(notices: [Notice], id: EndpointId) -> Bool {
  latest = notices.last() else return false
  if latest == :found(id) { return true }
  latest != :raised(:lost(id)) and says_seen(notices[..notices.size - 1], id)
}

// Whether this fault was raised, and hasn't been cleared since.
pub spec fn says_raised(notices: [Notice], fault: Fault) -> Bool {
  latest = notices.last() else return false
  if latest == :raised(fault) { return true }
  latest != :cleared(fault) and says_raised(notices[..notices.size - 1], fault)
}

// Whether the fault stands for a sender who shouldn't be heard at all.
pub spec fn is_about_a_stranger(fault: Fault) -> Bool { fault is not :lost(_) | :remote_defect(_) }
