test "words are split at blanks, and end at a comment" {
  var words = Words("  port\t1  # the uplink")
  expect words.keyword(["port"]) == "port" and words.name() == "1"
  expect words.end() succeeds
}

test "a mistake says what was wanted and what was there" {
  var words = Words("8 extra")
  expect words.level() fails Mistake { message: `expected a level from 0 to 7, but found "8"` }
  expect words.end() fails Mistake { message: `didn't expect "extra"` }
  expect words.level() fails Mistake {
    message: "expected a level from 0 to 7 at the end of the line",
  }
}

test "each kind of value is read, up to the ends of its range" {
  var words = Words("a/b/8191 7 1,8191 3.3ms 1m30s 0s 100% 0.0001%")
  expect words.endpoint_name() == EndpointName { association: "a/b", id: 8191 }
  expect words.level() == 7 and words.peers() == [1, 8191]
  expect words.interval() == :every_3ms
  expect words.duration() == 90s and words.duration() == 0s
  expect words.percent() == 100 and words.percent() == 0.0001
}

test "a value that's out of range or misspelled is refused" {
  var words =
    Words("a.b acme acme/0 acme/8192 /1 {"x".repeat(46)}/1 2,2 2, 2s -1s 5 101% -1% 5 0.00001%")
  expect words.name() fails Mistake { .. }
  for _ in 0..5 { expect words.endpoint_name() fails Mistake { .. } }
  for _ in 0..2 { expect words.peers() fails Mistake { .. } }
  expect words.interval() fails Mistake { .. }
  for _ in 0..2 { expect words.duration() fails Mistake { .. } }
  for _ in 0..4 { expect words.percent() fails Mistake { .. } }
  expect words.end() succeeds
}

test "options come in any order, but only once" {
  var words = Words("loss delay loss"), seen = List<Text>()
  expect words.options(["delay", "loss"], (key, _) => seen.push(key)) fails Mistake {
    message: `"loss" is given twice`,
  }

  expect seen == ["loss", "delay"]
}
