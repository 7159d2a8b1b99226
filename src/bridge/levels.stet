// What a port's maintenance points do with a frame that crosses the port.
//
// A frame first meets the endpoints that face it, lowest first. Then come the intermediate points,
// and last the backs of the endpoints that face the other way.
import /share/cfm { Level }
import /share/config { PortConfig, Side }
import ./frames { Frame }
import ./intermediate { Handling, Sides, is_due_onward, is_due_reply, process }

// `taken` has the index of the endpoint where the frame ends.
pub type Crossing = taken(Size) | handled(Handling)

// The frame comes from `side`.
pub fn cross(port: PortConfig, sides: Sides, frame: Frame, side: Side) -> Crossing {
  // A frame of a higher level than all of the port's points is forwarded unchanged.
  claim if is_above_all(port, frame.level) { result == :handled(Handling { onward: frame }) }

  // An intermediate point processes its own level, unless an endpoint is in the way, and no other.
  claim if port.intermediate_levels.has(frame.level) and not is_faced(port, frame.level, side) {
    result is :handled(handling) and is_due_reply(handling.reply, port.address, sides, frame, side)
  }

  // What it passes on gets through, unless another of the port's points stops that level.
  claim if port.intermediate_levels.has(frame.level)
      and port.intermediate_levels.all(level => level <= frame.level)
      and port.endpoints.all(each => each.level < frame.level) {
    result is :handled(handling)
      and is_due_onward(handling.onward, port.address, sides, frame, side)
  }

  claim if result is :handled(handling) and not port.intermediate_levels.has(frame.level) {
    handling.reply is none
  }

  // No frame gets past an intermediate point of a higher level.
  claim if port.intermediate_levels.any(level => level > frame.level) { not gets_through(result) }

  // A domain's frames never leak past one of its endpoints, in either direction.
  claim if port.endpoints.any(each => each.level >= frame.level) { not gets_through(result) }

  // The frame ends at the lowest endpoint that faces it and isn't below it, if there is one.
  claim (result is :taken(_)) == is_faced(port, frame.level, side)
  claim if result is :taken(index) {
    port.endpoints.get(index) is some(chosen)
      and chosen.faces == side
      and chosen.level >= frame.level
      and not port.endpoints.any(
        each => each.faces == side and frame.level <= each.level < chosen.level
      )
  }

  if taker(port, frame.level, side) is some(index) { return :taken(index) }

  var handling = if port.intermediate_levels.has(frame.level) {
    process(port.address, sides, frame, side)
  } else {
    Handling { onward: frame }
  }

  if is_stopped(port, frame.level) { handling.onward = none }
  :handled(handling)
}

spec fn gets_through(crossing: Crossing) -> Bool {
  crossing is :handled(handling) and handling.onward is not none
}

spec fn is_faced(port: PortConfig, level: Level, side: Side) -> Bool {
  port.endpoints.any(each => each.faces == side and each.level >= level)
}

spec fn is_above_all(port: PortConfig, level: Level) -> Bool {
  port.intermediate_levels.all(each => each < level)
    and port.endpoints.all(each => each.level < level)
}

// Finds the lowest endpoint that faces the frame and isn't below it.
fn taker(port: PortConfig, level: Level, side: Side) -> Size? {
  for at in level..=7 {
    found = port.endpoints.find_where(each => each.faces == side and each.level == at)
    if found is not none { return found }
  }

  none
}

fn is_stopped(port: PortConfig, level: Level) -> Bool {
  port.intermediate_levels.any(each => each > level)
    or port.endpoints.any(each => each.level >= level)
}
