// Reads a topology file, whose format README.md gives.
import graph { UnionFind }
import /share/cfm { Address }
import /share/config { BridgeConfig, EndpointConfig, EndpointName, PortConfig, Side }
import /share/protocol { ProbeKind }
import ./topology { Action, Link, PortId, Request, Step, Topology }
import ./words { Mistake, Words }

// Ports are numbered from here, in a range that's kept for local use.
const first_address: Address = 0x0200_0000_0001

// `line` is none for a mistake in the file as a whole.
pub data Invalid { line: Size?, message: Text }

type Reader {
  topology: Topology = Topology {},
  bridge_names: Set<Text> = Set(),
  ports: Map<Text, PortId> = Map(),  // By their full names, such as core.1.
  endpoints: Map<EndpointName, PortId> = Map(),
  link_on: Map<PortId, Size> = Map(),
  joined: UnionFind = UnionFind.new(),  // The bridges that the links so far connect.
  end: Duration? = none,
  seed: Int? = none,
}

pub fn parse(text: Str) -> Topology {
  var reader = Reader {}
  for index, line in text.trim_prefix("\u{feff}").lines() {
    var words = Words(line)
    reader.read_line(edit words) catch Mistake(mistake) {
      fail Invalid { line: index + 1, message: mistake.message }
    }
  }

  reader.finish()
}

fn Reader.finish(take self) -> Topology {
  var topology = take @topology
  topology.end = @end else fail Invalid { line: none, message: `it needs a line such as "run 30s"` }
  if @seed is some(seed) { topology.seed = seed }
  topology.script.sort_by(step => step.at)
  if topology.script.last() is some(step) and step.at > topology.end {
    fail Invalid {
      line: none,
      message: "a step at {step.at} comes after the run's end at {topology.end}",
    }
  }

  topology
}

fn Reader.read_line(edit self, edit words: Words) {
  match words.next() else return {
    "bridge" => @add_bridge(words.name())
    "port" => @add_port(words.name())
    "mep" => @add_endpoint(edit words)
    "mip" => @add_intermediate_point(edit words)
    "link" => @add_link(edit words)
    "at" => @add_step(edit words)
    "run" => {
      refuse_if(@end is not none, `"run" is given twice`)
      @end = words.duration()
    }
    "seed" => {
      refuse_if(@seed is not none, `"seed" is given twice`)
      @seed = words.read("a whole number", word => word.to_int())
    }
    else => fail Mistake {
      message: "a line begins with bridge, port, mep, mip, link, at, run or seed",
    }
  }

  words.end()
}

fn refuse_if(is_wrong: Bool, message: Str) {
  if is_wrong { fail Mistake { message } }
}

fn Reader.add_bridge(edit self, name: Str) {
  refuse_if(not @bridge_names.add(name), "there's already a bridge {name}")
  @topology.bridges.push(BridgeConfig { name })
}

fn Reader.add_port(edit self, name: Str) {
  refuse_if(@topology.bridges.is_empty(), "a port has to come after its bridge")
  bridge = @topology.bridges.size - 1
  id = PortId { bridge, port: @topology.bridges[bridge].ports.size }
  @topology.bridges[bridge].ports.push(PortConfig { name, address: first_address + @ports.size })

  full_name = @topology.port_name(id)
  refuse_if(@ports.has(full_name), "there's already a port {full_name}")
  @ports[full_name] = id
}

fn Reader.current_port(self) -> PortId {
  if @topology.bridges.last() is some(bridge) and not bridge.ports.is_empty() {
    return PortId { bridge: @topology.bridges.size - 1, port: bridge.ports.size - 1 }
  }

  fail Mistake { message: "a mep or a mip has to come after its port" }
}

fn Reader.add_endpoint(edit self, edit words: Words) {
  id = @current_port()
  endpoint = read_endpoint(edit words)
  refuse_if(@endpoints.has(endpoint.name), "there's already an endpoint {endpoint.name}")
  refuse_if(endpoint.peers.has(endpoint.name.id), "{endpoint.name} can't be its own peer")

  // A port's points share an address, so only the level and the side tell them apart.
  edit port = @topology.port(id)
  is_taken = port.intermediate_levels.has(endpoint.level)
    or port.endpoints.any(other => other.level == endpoint.level and other.faces == endpoint.faces)
  refuse_if(is_taken, "this port already has a point at level {endpoint.level}")

  @endpoints[endpoint.name] = id
  port.endpoints.push(endpoint)
}

fn read_endpoint(edit words: Words) -> EndpointConfig {
  name = words.endpoint_name()
  _ = words.keyword(["level"])
  level = words.level()
  faces: Side = if words.keyword(["down", "up"]) == "down" { :wire } else { :fabric }
  var endpoint = EndpointConfig { name, level, faces }
  words.options(["peers", "interval"], (key, edit rest) => {
    if key == "peers" { endpoint.peers = rest.peers() } else { endpoint.interval = rest.interval() }
  })

  endpoint
}

fn Reader.add_intermediate_point(edit self, edit words: Words) {
  id = @current_port()
  _ = words.keyword(["level"])
  level = words.level()

  edit port = @topology.port(id)
  is_taken =
    port.intermediate_levels.has(level) or port.endpoints.any(other => other.level == level)
  refuse_if(is_taken, "this port already has a point at level {level}")
  port.intermediate_levels.push(level)
}

fn Reader.read_port(self, edit words: Words) -> PortId {
  words.read("the BRIDGE.PORT of a port above", word => copy @ports.get(word))
}

fn Reader.add_link(edit self, edit words: Words) {
  a = @read_port(edit words)
  var link = Link { a, b: @read_port(edit words) }
  words.options(["delay", "loss"], (key, edit rest) => {
    if key == "delay" { link.delay = rest.duration() } else { link.loss = rest.percent() }
  })

  closes_loop = not @joined.union(link.a.bridge, link.b.bridge)
  for end in [link.a, link.b] {
    refuse_if(@link_on.has(end), "{@topology.port_name(end)} already has a link")
    @link_on[end] = @topology.links.size
    @topology.port(end).is_blocked = closes_loop
  }

  @topology.links.push(link)
}

fn Reader.add_step(edit self, edit words: Words) {
  at = words.duration()
  action: Action = match words.keyword(["cut", "restore", "loopback", "trace"]) {
    "cut" => :cut(@read_link(edit words))
    "restore" => :restore(@read_link(edit words))
    "loopback" => :probe(@read_request(:loopback, edit words))
    else => :probe(@read_request(:trace, edit words))
  }

  @topology.script.push(Step { at, action })
}

fn Reader.read_request(self, kind: ProbeKind, edit words: Words) -> Request {
  from = words.endpoint_name()
  home = @endpoints.get(from) else fail Mistake { message: "there's no endpoint {from} above" }
  _ = words.keyword(["to"])
  Request { kind, from, bridge: home.bridge, to: @read_port(edit words) }
}

// A link is named by the port at either of its ends.
fn Reader.read_link(self, edit words: Words) -> Size {
  port = @read_port(edit words)
  @link_on.get(port) else fail Mistake { message: "{@topology.port_name(port)} has no link" }
}
