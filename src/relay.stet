// Carries frames over links, with their delay and loss.
import random
import ./topology { Link, PortId }

// A frame on its way. `serial` keeps frames that arrive together in the order they were sent.
pub type Flight {
  pub readonly from: PortId,
  pub readonly to: PortId,
  pub readonly bytes: List<u8>,
  pub readonly arrives: Duration,
  sent: Duration,
  link: Size,
  serial: Int,
}

pub type Relay {
  links: List<Link>,
  link_on: Map<PortId, Size>,
  cut_links: Set<Size> = Set(),
  flights: Heap<Flight> = Heap(),
  rng: random.Rng,
  sent_count: Int = 0,
}
  claim every port, link in @link_on { link < @links.size and has_end(@links[link], port) }
  claim every link in @links { @link_on.has(link.a) and @link_on.has(link.b) }
  claim is_heap(@flights.items(), is_earlier)

  // A cut link holds no frame, so there's none to deliver when it's restored either.
  claim every flight in @flights.items() { not @cut_links.has(flight.link) }
  claim every flight in @flights.items() { follows_its_link(flight, @links) }

spec fn has_end(link: Link, port: PortId) -> Bool { link.a == port or link.b == port }

spec fn follows_its_link(flight: Flight, links: [Link]) -> Bool {
  link = links.get(flight.link) else return false
  is_forward = flight.from == link.a and flight.to == link.b
  is_backward = flight.from == link.b and flight.to == link.a
  (is_forward or is_backward) and flight.arrives == flight.sent + link.delay
}

pub spec fn Relay.in_flight(self) -> [Flight] { @flights.items() }

pub spec fn Relay.is_cut(self, link: Size) -> Bool { @cut_links.has(link) }

// Whether the frame's link is whole.
pub spec fn Relay.is_open_to(self, flight: Flight) -> Bool { not @cut_links.has(flight.link) }

pub spec fn Relay.has_links(self, links: [Link]) -> Bool { @links == links }

fn is_earlier(a: Flight, b: Flight) -> Bool { (a.arrives, a.serial) < (b.arrives, b.serial) }

pub fn Relay.new(links: [Link], seed: Int) -> Relay {
  claim result.links == links and result.flights.is_empty() and result.cut_links.is_empty()

  var link_on = Map<PortId, Size>()
  for index, link in links {
    link_on[link.a] = index
    link_on[link.b] = index
  }

  Relay { links, link_on, rng: random.new(seed) }
}

// Whether the next frame from this port gets onto a link. Loss is drawn in parts per million.
spec fn Relay.would_carry(self, from: PortId) -> Bool {
  link = @link_on.get(from) else return false
  var rng = copy @rng
  draw = rng.below(1_000_000)
  not @cut_links.has(link) and draw >= @links[link].loss.units
}

// A frame is dropped if its port has no link, if the link is cut, or by the link's loss.
pub fn Relay.send(edit self, from: PortId, take bytes: List<u8>, now: Duration) {
  claim @links == old @links and @cut_links == old @cut_links

  // No other frame is made up or changed.
  claim every flight in @flights.items() {
    (flight.from == from and flight.bytes == old bytes and flight.sent == now)
      or any before in old @flights.items() { identical(before, flight) }
  }

  // One frame is added, unless it's dropped. The loss is the link's, from whichever end it's sent.
  claim if (old self).would_carry(from) {
    any flight in @flights.items() {
      flight.from == from
        and flight.bytes == old bytes
        and flight.sent == now
        and is_permutation(@flights.items(), old @flights.items() + [flight])
    }
  } else {
    identical(@flights, old @flights)
  }

  index = @link_on.get(from) else return
  link = @links[index]
  if @cut_links.has(index) or @rng.below(1_000_000) < link.loss.units { return }

  @sent_count += 1
  to = if from == link.a { link.b } else { link.a }
  arrives = now + link.delay
  flight = Flight { from, to, bytes, arrives, sent: now, link: index, serial: @sent_count }
  @flights.push(flight, is_earlier)
}

// The frames that are on the link are lost.
pub fn Relay.cut(edit self, link: Size) {
  claim @links == old @links and @cut_links.has(link) and @cut_links.has_all(old @cut_links)
  claim every flight in @flights.items() {
    any before in old @flights.items() { identical(before, flight) }
  }

  // No other link is cut, or loses a frame.
  claim every other in @cut_links { other == link or (old @cut_links).has(other) }
  claim is_permutation(
    @flights.items(),
    (old @flights.items()).filter(flight => flight.link != link),
  )

  @cut_links.add(link)
  @flights.retain(flight => flight.link != link, is_earlier)
}

pub fn Relay.restore(edit self, link: Size) {
  claim @links == old @links and identical(@flights, old @flights)
  claim every other: Size {
    @cut_links.has(other) == (other != link and (old @cut_links).has(other))
  }

  @cut_links.swap_remove(link)
}

pub fn Relay.next_arrival(self) -> Duration? {
  claim (result is none) == @flights.is_empty()
  claim every flight in @flights.items() { result is some(time) and time <= flight.arrives }

  @flights.peek()?.arrives
}

// Returns the next frame that has arrived by now.
pub fn Relay.deliver(edit self, now: Duration) -> Flight? {
  claim @links == old @links and @cut_links == old @cut_links
  claim every flight in @flights.items() {
    any before in old @flights.items() { identical(before, flight) }
  }

  claim if result is some(flight) {
    any sent in old @flights.items() { identical(sent, flight) }
  }

  claim if result is some(flight) { not @cut_links.has(flight.link) }
  claim if result is some(flight) { follows_its_link(flight, @links) and flight.arrives <= now }

  // Each frame is delivered once, and none that's due is held back.
  claim match result {
    some(flight) => is_permutation(@flights.items() + [flight], old @flights.items())
    none => identical(@flights, old @flights)
      and every flight in @flights.items() { flight.arrives > now }
  }

  if (try @next_arrival()) > now { return none }
  @flights.pop(is_earlier)
}
