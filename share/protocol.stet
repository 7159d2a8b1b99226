// What the lab and a bridge say to each other, as one line of JSON for each message.
//
// The lab first sends a BridgeConfig. Then it sends Turns, and the bridge gives an Answer to each.
// The lab owns the clock, so a run doesn't depend on how fast the bridges are. Every bridge has a
// turn at the run's start and at its end. After that the lab closes its input, and it has to exit.
import json { Json }
import ./cfm { Address, ProbeId }
import ./config { EndpointName }
import ./notices { Notice }

// A time, in microseconds since the start of the run.
pub type Micros = Int where 0 <= it <= 1 << 60

// `port` is a position in the bridge's list of ports.
pub data PortFrame { port: Size, bytes: List<u8> }

pub type ProbeKind = loopback | trace

// Tells one of the bridge's endpoints to send a loopback or a trace.
pub data Order { probe: ProbeId, kind: ProbeKind, from: EndpointName, target: Address }

pub data Turn is Json { now_us: Micros, frames: List<PortFrame> = [], orders: List<Order> = [] }

// A reply that an endpoint got to an Order. A loopback's comes from its target, as hop 1.
pub data Reply { probe: ProbeId, from: Address, hop: u8 = 1, is_target: Bool = true }

pub data Report { endpoint: EndpointName, notice: Notice }

// The notices that are from one endpoint, in order.
pub spec fn notices_of(reports: [Report], endpoint: EndpointName) -> [Notice] {
  reports.filter(report => report.endpoint == endpoint).map(report => report.notice)
}

// `wake_us` is when the bridge wants its next turn, if no frame comes for it before then.
pub data Answer is Json {
  frames: List<PortFrame> = [],
  reports: List<Report> = [],
  replies: List<Reply> = [],
  wake_us: Micros? = none,
}
