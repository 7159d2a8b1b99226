import /share/notices { Stranger }

fn acme(id: EndpointId) -> EndpointName { EndpointName { association: "acme", id } }

// acme/1 expects 2 and 3, and acme/2 expects only 1.
fn watching() -> Monitor {
  var monitor = Monitor([])
  monitor.watch(EndpointConfig { name: acme(1), level: 1, faces: :wire, peers: [2, 3] })
  monitor.watch(EndpointConfig { name: acme(2), level: 1, faces: :wire, peers: [1] })
  monitor
}

fn converged() -> Monitor {
  var monitor = watching()
  monitor.note(acme(1), :found(3))
  monitor.note(acme(1), :found(2))
  monitor.note(acme(2), :found(1))
  monitor
}

test "it takes every peer of every endpoint" {
  var monitor = watching()
  monitor.note(acme(1), :found(2))
  expect not monitor.sees_every_peer(acme(1)) and monitor.holdouts() == [acme(1), acme(2)]
  monitor.note(acme(1), :found(3))
  expect monitor.sees_every_peer(acme(1)) and monitor.holdouts() == [acme(2)]
  expect not monitor.is_converged() and converged().is_converged()
}

test "a lost peer counts until it's found again" {
  var monitor = converged()
  monitor.note(acme(1), :raised(:lost(3)))
  monitor.note(acme(1), :cleared(:lost(3)))
  expect monitor.holdouts() == [acme(1)]
  monitor.note(acme(1), :found(3))
  expect monitor.is_converged()
}

test "a stranger counts until its fault clears" {
  stranger = Stranger { name: acme(1), level: 0 }
  fault = each(Fault.unexpected(9), Fault.wrong_interval(1), Fault.cross_connect(stranger))
  var monitor = converged()
  monitor.note(acme(2), :raised(fault))
  expect monitor.sees_every_peer(acme(2)) and not monitor.is_converged()
  monitor.note(acme(2), :cleared(fault))
  expect monitor.is_converged()
}

test "a peer that isn't configured counts, even if the bridge is happy with it" {
  var monitor = converged()
  monitor.note(acme(2), :found(9))
  expect not monitor.is_converged()
}

test "a peer's own trouble doesn't count" {
  var monitor = converged()
  monitor.note(acme(2), :raised(:remote_defect(1)))
  expect monitor.is_converged()
}

test "an endpoint on a crashed bridge counts" {
  var monitor = converged()
  monitor.note_crash(acme(2))
  expect monitor.holdouts() == [acme(2)] and not monitor.sees_every_peer(acme(2))
}

test "each of two strangers counts until its own fault clears" {
  faults = [Fault.unexpected(8), Fault.unexpected(9), Fault.wrong_interval(1)]
  first = each(0..3)
  second = (first + each(1, 2)) % 3
  var monitor = converged()
  monitor.note(acme(2), :raised(faults[first]))
  monitor.note(acme(2), :raised(faults[second]))
  monitor.note(acme(2), :cleared(faults[first]))
  expect monitor.holdouts() == [acme(2)]
  monitor.note(acme(2), :cleared(faults[second]))
  expect monitor.is_converged()
}

test "clearing a fault that isn't a stranger's leaves the strangers" {
  var monitor = converged()
  monitor.note(acme(2), :raised(:unexpected(9)))
  monitor.note(acme(2), :cleared(each(Fault.lost(1), Fault.remote_defect(1))))
  expect monitor.holdouts() == [acme(2)]
}
