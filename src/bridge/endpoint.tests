import /share/cfm { Association, Interval }

fn acme_1() -> Endpoint {
  name = EndpointName { association: "acme", id: 1 }
  Endpoint(EndpointConfig { name, level: 4, faces: :wire, peers: [2] })
}

const good = Continuity {
  association: "acme",
  sender: 2,
  interval: :every_second,
  sequence: 1,
  has_defect: false,
}

fn Endpoint.after_hearing(edit self, check: Continuity, now: Duration) -> List<Notice> {
  @hear(check, 4, now)
  @take_notices()
}

fn Endpoint.after_waiting(edit self, now: Duration) -> List<Notice> {
  @expire(now)
  @take_notices()
}

test "a peer is found once, lost after three and a half intervals, and found again" {
  var endpoint = acme_1()
  expect endpoint.after_hearing(good, 10ms) == [:found(2)]
  expect endpoint.after_hearing(good, 1s) == []
  expect endpoint.after_waiting(4.5s - 1us) == []
  expect endpoint.after_waiting(4.5s) == [:raised(:lost(2))]
  expect endpoint.after_waiting(20s) == []
  expect endpoint.after_hearing(good, 21s) == [:cleared(:lost(2)), :found(2)]
}

test "a peer that's never heard is lost too" {
  var endpoint = acme_1()
  expect endpoint.after_waiting(3.5s) == [:raised(:lost(2))]
}

test "a check goes out once in each interval, and says whether there's a fault" {
  var endpoint = acme_1()
  expect endpoint.due_check(0s) == Continuity { ..good, sender: 1 }
  expect endpoint.due_check(999ms) is none
  expect endpoint.next_wake() == 1s

  expect endpoint.due_check(3s)?.has_defect == false
  expect endpoint.next_wake() == 3.5s
  endpoint.expire(3.5s)
  expect endpoint.due_check(4s)?.has_defect == true
}

test "a peer's defect is raised, isn't passed on, and clears with a good check or with the peer" {
  var endpoint = acme_1()
  troubled = Continuity { ..good, has_defect: true }
  expect endpoint.after_hearing(troubled, 0s) == [:found(2), :raised(:remote_defect(2))]
  expect endpoint.due_check(0s)?.has_defect == false
  expect endpoint.after_hearing(troubled, 1s) == []
  expect endpoint.after_hearing(good, 2s) == [:cleared(:remote_defect(2))]
  expect endpoint.after_hearing(troubled, 3s) == [:raised(:remote_defect(2))]
  expect endpoint.after_waiting(7s) == [:raised(:lost(2)), :cleared(:remote_defect(2))]
}

fn stranger(association: Association, level: Level) -> Fault {
  :cross_connect(Stranger { name: EndpointName { association, id: 2 }, level })
}

test "a wrong check raises a fault and finds no peer, and the fault clears when they stop" {
  (check, level, fault) = each(
    (Continuity { ..good, sender: 3 }, 4, Fault.unexpected(3)),
    (Continuity { ..good, sender: 1 }, 4, Fault.unexpected(1)),
    (Continuity { ..good, interval: :every_10s }, 4, Fault.wrong_interval(2)),
    (Continuity { ..good, association: "other" }, 4, stranger("other", 4)),
    (good, 3, stranger("acme", 3)),
  )

  var endpoint = acme_1()
  endpoint.hear(check, level, 0s)
  endpoint.hear(check, level, 1s)
  expect endpoint.take_notices() == [:raised(fault)]
  expect endpoint.due_check(1s)?.has_defect == true

  end = 1s + check.interval.lifetime()
  expect endpoint.after_waiting(end - 1us) == [:raised(:lost(2))]
  expect endpoint.after_waiting(end) == [:cleared(fault)]
}

test "each stranger's fault clears at its own deadline, and the endpoint wakes for it" {
  var endpoint = acme_1()
  _ = endpoint.due_check(0s)
  endpoint.hear(Continuity { ..good, sender: 8, interval: :every_10ms }, 4, 0s)
  endpoint.hear(Continuity { ..good, sender: 9, interval: :every_100ms }, 4, 0s)
  expect endpoint.take_notices() == [:raised(:unexpected(8)), :raised(:unexpected(9))]

  expect endpoint.next_wake() == 35ms
  expect endpoint.after_waiting(35ms) == [:cleared(:unexpected(8))]
  expect endpoint.next_wake() == 350ms
  expect endpoint.after_waiting(350ms) == [:cleared(:unexpected(9))]
  expect endpoint.next_wake() == 1s
}

test "checks are numbered, and one lost peer of two is a defect" {
  var endpoint = Endpoint(EndpointConfig { ..acme_1().config, peers: [2, 3] })
  expect endpoint.due_check(0s) == Continuity { ..good, sender: 1 }
  endpoint.hear(good, 4, 3s)
  endpoint.expire(4s)
  expect endpoint.due_check(4s) == Continuity { ..good, sender: 1, sequence: 2, has_defect: true }
}

test "the intervals have the standard's codes and lengths" {
  expect Interval.all.map(each => Int(each.code)) == [1, 2, 3, 4, 5, 6, 7]
  expect Interval.all.map(each => each.period) == [3333us, 10ms, 100ms, 1s, 10s, 1m, 10m]
  expect Interval.all.map(each => each.word) == ["3.3ms", "10ms", "100ms", "1s", "10s", "1m", "10m"]
}
