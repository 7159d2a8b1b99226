// What's configured on a bridge's ports. The lab reads it from the topology file, and passes it on.
import json { Json }
import ./cfm { Address, Association, EndpointId, Interval, Level }

// A port has two sides: its wire, and the fabric that joins it to the bridge's other ports.
pub type Side = wire | fabric

pub table Side.opposite(self) -> Side {
  :wire   => :fabric
  :fabric => :wire
}

pub data EndpointName { association: Association, id: EndpointId }

// It's written as in acme/1.
pub EndpointName is Shown {
  fn text(self) -> Text { "{@association}/{@id}" }
}

pub EndpointName is FromText {
  fn read(text: Str) -> EndpointName? {
    (name, digits) = text.cut_last('/')
    id = try (try digits).parse_digits(10)
    EndpointName { association: try Association.of(name), id: try EndpointId.of(id) }
  }
}

// A down endpoint faces the wire, and an up endpoint faces the fabric.
pub data EndpointConfig {
  name: EndpointName,
  level: Level,
  faces: Side,
  interval: Interval = :every_second,
  peers: List<EndpointId> = [],
}

// All of a port's points share its address. No frame passes between a blocked port and the fabric.
pub data PortConfig {
  name: Text,
  address: Address,
  is_blocked: Bool = false,
  endpoints: List<EndpointConfig> = [],
  intermediate_levels: List<Level> = [],
}

pub data BridgeConfig is Json { name: Text, ports: List<PortConfig> = [] }

pub fn BridgeConfig.endpoints(self) -> List<EndpointConfig> {
  claim every port in @ports {
    every endpoint in port.endpoints { result.has(endpoint) }
  }

  @ports.flat_map(port => port.endpoints)
}
