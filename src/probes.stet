// Collects the replies to the script's loopbacks and traces.
import /share/cfm { ProbeId }
import /share/config { EndpointName }
import /share/protocol { ProbeKind, Reply }

// How long IEEE 802.1ag waits for replies.
pub const reply_time = 5s

pub data Hop { number: u8, port: Text, round_trip: Duration }

pub data Probe {
  kind: ProbeKind,
  from: EndpointName,
  bridge: Size,
  to: Text,
  sent: Duration,
  hops: List<Hop> = [],
}

pub type Ending = reached | timed_out | run_ended | bridge_crashed

pub type Finished { pub readonly probe: Probe, pub readonly ending: Ending }
  // No probe is called reached unless the port that it was sent to has replied.
  claim if @ending is :reached { @probe.hops.last() is some(hop) and hop.port == @probe.to }

// The probes that are waiting for replies. They're numbered in the order of sending, and `oldest`
// is the first that's still waiting, or else the next to be sent.
pub type Probes { waiting: Map<ProbeId, Probe> = Map(), oldest: ProbeId = 1, next_id: ProbeId = 1 }

pub fn Probes.new() -> Probes { Probes {} }

pub fn Probes.begin(edit self, take probe: Probe) -> ProbeId {
  id = @next_id
  @next_id += 1
  @waiting[id] = probe
  id
}

// The target's reply finishes a probe, since the others have less far to come. A late reply is
// ignored. `bridge` is the one that passed the reply on, and `port` names the reply's sender.
pub fn Probes.hear(edit self, bridge: Size, reply: Reply, port: Str, now: Duration) -> Finished? {
  // A bridge has no say in another's probes.
  claim every id, probe in old @waiting {
    if probe.bridge != bridge { identical(@waiting.get(id), some(probe)) }
  }

  // A probe's target is believed, when its own bridge hears from it.
  claim if (old @waiting).get(reply.probe) is some(probe)
      and probe.bridge == bridge
      and probe.to == port
      and reply.is_target {
    result?.ending == :reached
  }

  edit probe = @waiting.get(reply.probe) else return none
  if probe.bridge != bridge { return none }
  probe.hops.push(Hop { number: reply.hop, port, round_trip: now - probe.sent })
  if reply.is_target and port == probe.to { @finish(reply.probe, :reached) } else { none }
}

pub fn Probes.next_deadline(self) -> Duration? { (try @waiting.get(@oldest)).sent + reply_time }

pub fn Probes.expire(edit self, now: Duration) -> List<Finished> {
  var expired = List<Finished>()
  while @next_deadline() is some(deadline) and deadline <= now {
    expired.push(@finish(@oldest, :timed_out))
  }

  expired
}

// Oldest first. This looks at every probe that's waiting.
pub fn Probes.waiting_where(self, is_chosen: fn(Probe) -> Bool) -> List<ProbeId> {
  @waiting.filter_map((id, probe) => if is_chosen(probe) { id } else { none }).sorted()
}

pub fn Probes.finish(edit self, id: ProbeId, ending: Ending) -> Finished {
  proved require if ending is :reached and @waiting.get(id) is some(probe) {
    probe.hops.last() is some(hop) and hop.port == probe.to
  }

  claim result.ending == ending
  claim every other: ProbeId {
    other == id or identical(@waiting.get(other), (old @waiting).get(other))
  }

  probe = @waiting.swap_remove(id) else panic("the probe is waiting")
  while @oldest < @next_id and not @waiting.has(@oldest) { @oldest += 1 }
  Finished { probe, ending }
}
