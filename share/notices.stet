// What an endpoint has to tell the lab.
import ./cfm { EndpointId, Level }
import ./config { EndpointName }

pub type Notice =
  | found(EndpointId)  // It sees this peer, from now until it raises `lost` for it.
  | raised(Fault)
  | cleared(Fault)

pub type Fault =
  | lost(EndpointId)            // This peer has been silent for three and a half intervals.
  | remote_defect(EndpointId)   // This peer says that it has a fault.
  | wrong_interval(EndpointId)  // This peer sends at another interval.
  | unexpected(EndpointId)      // This sender is in the association, but isn't a configured peer.
  | cross_connect(Stranger)     // This sender is in another association, or at a lower level.

pub data Stranger { name: EndpointName, level: Level }
