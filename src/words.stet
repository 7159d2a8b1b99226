// Reads the words of one line of a topology file.
import time
import /share/cfm { EndpointId, Interval, Level }
import /share/config { EndpointName }
import ./topology { FourPlaces, Percent }

// What's wrong with a line.
pub data Mistake { message: Text }

pub type Words { rest: Deque<Text> }

// A # begins a comment.
pub fn Words.new(line: Str) -> Words {
  var rest = Deque<Text>()
  for word in line.cut('#').0.words() { rest.push_back(word) }
  Words { rest }
}

pub fn Words.next(edit self) -> Text? { @rest.pop_front() }

// Reads the next word with `parse`, which returns none unless it's what `wanted` describes.
pub fn Words.read<T: Owned>(edit self, wanted: Str, parse: fn(Str) -> T?) -> T {
  word = @next() else fail Mistake { message: "expected {wanted} at the end of the line" }
  parse(word) else fail Mistake { message: "expected {wanted}, but found \"{word}\"" }
}

pub fn Words.end(edit self) {
  if @next() is some(word) { fail Mistake { message: "didn't expect \"{word}\"" } }
}

// Reads the rest of the line as options, each of which begins with one of `keys`.
pub fn Words.options(edit self, keys: [Str], read: fn(Str, edit Words) fails Mistake) {
  var given = Set<Text>()
  while not @rest.is_empty() {
    key = @keyword(keys)
    if not given.add(key) { fail Mistake { message: "\"{key}\" is given twice" } }
    read(key, edit self)
  }
}

pub fn Words.keyword(edit self, keys: [Str]) -> Text {
  wanted = if keys.size == 1 { "\"{keys[0]}\"" } else { "one of {keys.join(", ")}" }
  @read<Text>(wanted, word => if keys.has(word) { copy word } else { none })
}

fn is_name(word: Str) -> Bool {
  word.bytes.all(byte => byte.is_letter() or byte.is_digit() or byte is '-' | '_' | '/')
}

pub fn Words.name(edit self) -> Text {
  @read<Text>("a name made of letters, digits, -, _ and /", word => if is_name(word) {
    copy word
  } else {
    none
  })
}

pub fn Words.endpoint_name(edit self) -> EndpointName {
  wanted = "a name such as acme/1 (up to 45 characters, and an id from 1 to 8191)"
  @read(wanted, word => if is_name(word) { EndpointName.read(word) } else { none })
}

pub fn Words.level(edit self) -> Level {
  @read("a level from 0 to 7", word => Level.of(try word.parse_digits(10)))
}

pub fn Words.peers(edit self) -> List<EndpointId> {
  @read("different ids from 1 to 8191, as in 2,3", word => {
    var ids = Set<EndpointId>()
    for digits in word.split(',') {
      if not ids.add(try EndpointId.of(try digits.parse_digits(10))) { return none }
    }

    ids.into_list()
  })
}

pub fn Words.interval(edit self) -> Interval {
  wanted = "one of {Interval.all.map(each => each.word).join(", ")}"
  @read(wanted, word => copy Interval.all.first_where(each => each.word == word))
}

pub fn Words.duration(edit self) -> Duration {
  @read("a time such as 250ms or 2.5s", word => if word.starts_with("-") {
    none
  } else {
    time.parse_duration(word)
  })
}

pub fn Words.percent(edit self) -> Percent {
  @read(
    "0% to 100%, with up to four decimals",
    word => Percent.of(try FourPlaces.read(try word.strip_suffix("%"))),
  )
}
