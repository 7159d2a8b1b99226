const two_bridges = """
  bridge a
    port 1
      mep acme/1 level 5 down peers 2,3 interval 100ms
    port 2
  bridge b  # A comment.
    port 1
      mip level 5
      mep ops/7 level 2 up

  link a.1 b.1 loss 2.5% delay 4ms
  """

test "a file's bridges, links and script are read" {
  topology = parse("{two_bridges}\nat 9s restore b.1\nat 5s cut a.1\nrun 9s\nseed 4")
  acme = EndpointConfig {
    name: EndpointName { association: "acme", id: 1 },
    level: 5,
    faces: :wire,
    interval: :every_100ms,
    peers: [2, 3],
  }

  ops = EndpointConfig {
    name: EndpointName { association: "ops", id: 7 },
    level: 2,
    faces: :fabric,
  }

  expect topology.bridges.map(bridge => bridge.name) == ["a", "b"]
  expect topology.bridges[0].ports == [
    PortConfig { name: "1", address: 0x0200_0000_0001, endpoints: [acme] },
    PortConfig { name: "2", address: 0x0200_0000_0002 },
  ]
  expect topology.bridges[1].ports == [
    PortConfig { name: "1", address: 0x0200_0000_0003, endpoints: [ops], intermediate_levels: [5] },
  ]

  (a, b) = (PortId { bridge: 0, port: 0 }, PortId { bridge: 1, port: 0 })
  expect topology.links == [Link { a, b, delay: 4ms, loss: 2.5 }]
  expect topology.script == [Step { at: 5s, action: :cut(0) }, Step { at: 9s, action: :restore(0) }]
  expect topology.end == 9s and topology.seed == 4
}

test "a file from Windows is read" {
  expect parse("\u{feff}bridge a\r\nrun 1s\r\n").bridges == [BridgeConfig { name: "a" }]
}

test "a link that would close a loop is blocked at both ends" {
  topology = parse("{two_bridges}\nport 2\nport 3\nport 4\nlink a.2 b.2\nlink b.3 b.4\nrun 1s")
  blocked = topology.bridges.map(bridge => bridge.ports.map(port => port.is_blocked))
  expect blocked == [[false, true], [false, true, true, true]]
}

// Returns the complaint about lines that are added to a good file.
fn complaint(lines: Str) -> Text {
  _ = parse("{two_bridges}\n{lines}") catch e { return "{e.line else 0}: {e.message}" }
  "none"
}

test complaint {
  "switch c"                        => "11: a line begins with bridge, port, mep, mip, link, at, run or seed"
  "bridge a"                        => "11: there's already a bridge a"
  "bridge c d"                      => `11: didn't expect "d"`
  "port 1"                          => "11: there's already a port b.1"
  "bridge c\nmip level 1"           => "12: a mep or a mip has to come after its port"
  "mep acme/1 level 1 up"           => "11: there's already an endpoint acme/1"
  "mep acme/2 level 1 up peers 2"   => "11: acme/2 can't be its own peer"
  "mep acme/2 level 1 peers 1"      => `11: expected one of down, up, but found "peers"`
  "mep acme/2 level 5 up"           => "11: this port already has a point at level 5"
  "mep acme/2 level 2 up"           => "11: this port already has a point at level 2"
  "mep acme/2 level 2 down\nrun 1s" => "none"
  "mip level 2"                     => "11: this port already has a point at level 2"
  "mip level 5"                     => "11: this port already has a point at level 5"
  "link a.2 c.1"                    => `11: expected the BRIDGE.PORT of a port above, but found "c.1"`
  "link a.2 b.1"                    => "11: b.1 already has a link"
  "link a.2 a.2"                    => "11: a.2 already has a link"
  "at 1s cut a.2"                   => "11: a.2 has no link"
  "at 1s trace acme/9 to b.1"       => "11: there's no endpoint acme/9 above"
  "at 1s loopback acme/1 b.1"       => `11: expected "to", but found "b.1"`
  "run 1s\nrun 2s"                  => `12: "run" is given twice`
  "seed 1\nseed 2"                  => `12: "seed" is given twice`
  ""                                => `0: it needs a line such as "run 30s"`
  "at 2s cut a.1\nrun 1s"           => "0: a step at 2s comes after the run's end at 1s"
}

test "a port needs a bridge" {
  expect parse("port 1") fails Invalid { line: 1, message: "a port has to come after its bridge" }
}
