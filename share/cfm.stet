// The terms of connectivity fault management, with the ranges that IEEE 802.1ag gives them.

pub type Level = Int where 0 <= it <= 7
pub type EndpointId = Int where 1 <= it <= 8191

// The name of a maintenance association, which has to fit in a continuity check.
pub type Association = Text where 1 <= it.size <= 45

// A 48-bit Ethernet address.
pub type Address = Int where 0 <= it < 1 << 48

// A loopback's or a trace's number, which the replies repeat.
pub type ProbeId = u32

// How often an endpoint sends a continuity check. `code` is how a frame says so.
pub table Interval | code: u8 | word: Str | period: Duration {
  every_3ms        | 1        | "3.3ms"   | 3333us
  every_10ms       | 2        | "10ms"    | 10ms
  every_100ms      | 3        | "100ms"   | 100ms
  every_second     | 4        | "1s"      | 1s
  every_10s        | 5        | "10s"     | 10s
  every_minute     | 6        | "1m"      | 1m
  every_10m        | 7        | "10m"     | 10m
}

// How long a continuity check is remembered: three and a half intervals.
pub fn Interval.lifetime(self) -> Duration {
  claim result == @period * 3 + @period / 2

  @period * 7 / 2
}
