// A lab's network, and the script of what happens to it.
import /share/cfm { Address }
import /share/config { BridgeConfig, EndpointName, PortConfig }
import /share/protocol { ProbeKind }

// Positions in the topology's list of bridges, and in that bridge's list of ports.
pub data PortId { bridge: Size, port: Size }

pub type FourPlaces = Decimal(4)
pub type Percent = FourPlaces where 0 <= it <= 100

pub data Link { a: PortId, b: PortId, delay: Duration = 1ms, loss: Percent = 0 }

// A link is named by its position in the topology's list.
pub type Action = cut(link: Size) | restore(link: Size) | probe(Request)

// `bridge` is the one that `from` is on.
pub data Request { kind: ProbeKind, from: EndpointName, bridge: Size, to: PortId }

pub data Step { at: Duration, action: Action }

// The script is in order of time. `seed` decides which frames are lost.
pub data Topology {
  bridges: List<BridgeConfig> = [],
  links: List<Link> = [],
  script: List<Step> = [],
  end: Duration = 0s,
  seed: Int = 1,
}

pub fn Topology.port(self, id: PortId) -> edit PortConfig { @bridges[id.bridge].ports[id.port] }

pub fn Topology.port_name(self, id: PortId) -> Text {
  "{@bridges[id.bridge].name}.{@port(id).name}"
}

pub fn Topology.port_names(self) -> Map<Address, Text> {
  var names = Map<Address, Text>()
  for bridge, config in @bridges {
    for port, each in config.ports { names[each.address] = @port_name(PortId { bridge, port }) }
  }

  names
}

pub fn Topology.link_name(self, link: Size) -> Text {
  "{@port_name(@links[link].a)} -- {@port_name(@links[link].b)}"
}
