// What a port's maintenance points do with a frame that crosses the port.
//
// A frame first meets the endpoints that face it, lowest first. Then come the intermediate points,
// and last the backs of the endpoints that face the other way.
import /share/cfm { Level }
import /share/config { PortConfig, Side }
import ./frames { Frame }

// `taken` has the index of the endpoint where the frame ends. `passed` has what leaves by the
// port's other side.
pub type Crossing = taken(Size) | passed(Frame) | dropped

// The frame comes from `side`.
pub fn cross(port: PortConfig, frame: Frame, side: Side) -> Crossing {
  // A frame of a higher level than all of the port's points is forwarded unchanged.
  claim if is_above_all(port, frame.level) { result is :passed(onward) and onward == frame }

  // No frame gets past an intermediate point of a higher level.
  claim if port.intermediate_levels.any(level => level > frame.level) { result is not :passed(_) }

  // A domain's frames never leak past one of its endpoints, in either direction.
  claim if port.endpoints.any(each => each.level >= frame.level) { result is not :passed(_) }

  if taker(port, frame.level, side) is some(index) { return :taken(index) }
  if is_stopped(port, frame.level) { :dropped } else { :passed(frame) }
}

spec fn is_above_all(port: PortConfig, level: Level) -> Bool {
  port.intermediate_levels.all(each => each < level)
    and port.endpoints.all(each => each.level < level)
}

// Finds the lowest endpoint that faces the frame and isn't below it.
fn taker(port: PortConfig, level: Level, side: Side) -> Size? {
  for at in level..=7 {
    found = port.endpoints.find_where(each => each.faces == side and each.level == at)
    if found is not none { return found }
  }

  none
}

fn is_stopped(port: PortConfig, level: Level) -> Bool {
  port.intermediate_levels.any(each => each > level)
    or port.endpoints.any(each => each.level >= level)
}
