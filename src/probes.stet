// Collects the replies to the script's loopbacks and traces.
import /share/cfm { ProbeId }
import /share/config { EndpointName }
import /share/protocol { ProbeKind, Reply }

// How long IEEE 802.1ag waits for replies.
pub const reply_time = 5s

pub data Hop { number: u8, port: Text, round_trip: Duration }

pub data Probe {
  kind: ProbeKind,
  from: EndpointName,
  bridge: Size,
  to: Text,
  sent: Duration,
  hops: List<Hop> = [],
}

pub type Ending = reached | timed_out | run_ended | bridge_crashed
pub data Finished { probe: Probe, ending: Ending }

// The probes that are waiting for replies, oldest first.
pub type Probes { waiting: Map<ProbeId, Probe> = Map(), last_id: ProbeId = 0 }

pub fn Probes.new() -> Probes { Probes {} }

pub fn Probes.begin(edit self, take probe: Probe) -> ProbeId {
  @last_id += 1
  @waiting[@last_id] = probe
  @last_id
}

// The target's reply finishes a probe, since the others have less far to come. A late reply is
// ignored.
pub fn Probes.hear(edit self, reply: Reply, port: Str, now: Duration) -> List<Finished> {
  edit probe = @waiting.get(reply.probe) else return []
  probe.hops.push(Hop { number: reply.hop, port, round_trip: now - probe.sent })
  if reply.is_target { @finish(:reached, (id, _) => id == reply.probe) } else { [] }
}

pub fn Probes.next_deadline(self) -> Duration? {
  for _, oldest in @waiting { return oldest.sent + reply_time }
  none
}

pub fn Probes.expire(edit self, now: Duration) -> List<Finished> {
  if @next_deadline() is some(deadline) and deadline > now { return [] }
  @finish(:timed_out, (_, probe) => probe.sent + reply_time <= now)
}

pub fn Probes.finish(
  edit self,
  ending: Ending,
  is_chosen: fn(ProbeId, Probe) -> Bool,
) -> List<Finished> {
  chosen = @waiting.filter_map((id, probe) => if is_chosen(id, probe) {
    Finished { probe, ending }
  } else {
    none
  })

  if not chosen.is_empty() { @waiting.retain((id, probe) => not is_chosen(id, probe)) }
  chosen
}
