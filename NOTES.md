# Notes

## Open questions
- **Should a MIP drop frames of a lower level?** SPEC.md says so, and the lab follows it. IEEE 802.1ag leaves that to endpoints, so real switches may differ.
- **What should happen in a ring?** SPEC.md has no spanning tree, and without one a frame would circle forever. Going down the file, the lab blocks each link that would close a loop, and says so. Down endpoints still talk across a blocked link, but no bridge forwards over it, even after another link is cut. An up endpoint on a blocked port hears nobody, and nobody hears it.
- **Which comes first, when a peer's deadline and a check fall in the same microsecond?** The check does. So an endpoint may "see every expected peer" and lose one of them at the same time. But a first check whose last link has no delay can come after the deadline, and the loss is then raised and cleared at once. The lab could instead report only what holds once the instant is over.
- **Is a check that an endpoint can't read a stranger?** It's ignored, so it doesn't prevent convergence. That includes a valid check with a domain name, which only a `--bridge` program can send. IEEE 802.1ag would raise a cross-connect for that one.
- **Should the lab check a `--bridge` program's notices?** It believes them, so a program that claims to see its peers gets "converged". The lab could instead compare them with the checks that it delivered.

## Rules that must always hold
1. No frame crosses a link that's cut, not even one that was on its way at the cut.
2. A frame arrives only at the port that's linked to its sender's, unchanged, after that link's delay.
3. An intermediate point forwards a frame of a higher level unchanged, processes one of its own level, and drops one of a lower level.
4. The lab says "converged" only when every endpoint sees exactly its configured peers: none missing, and no strangers.
5. A bridge that crashes is reported by name, and the run is marked incomplete.
6. The same topology file always gives the same report, unless a bridge crashes.

## Other rules
- An endpoint's name, such as acme/1, is unique in the file, and it can't be its own peer. A peer needn't exist, and is then lost.
- Names are made of ASCII letters, digits, `-`, `_` and `/`. The standard limits an association's to 45 characters, and an id to 1 to 8191.
- A port has one link at most, and one point for each level, except that an up and a down endpoint may share a level. There are no VLANs.
- A frame that crosses a port meets the endpoints that face it, then the intermediate points, then the backs of the other endpoints. So an intermediate point doesn't hide a lower endpoint on its own port.
- An endpoint sends its first check at time 0. It loses a peer after 3.5 intervals of silence, even one that it never saw.
- A check from another association or a lower level, from an id that isn't a peer, or at another interval raises a fault until 3.5 of the sender's intervals after the last one. Such a sender is a stranger, and prevents convergence. A peer's remote defect doesn't.
- "Sees every expected peer" is reported once for each endpoint, and not for one that has no peers. Convergence is reported each time that it's gained or lost. A network with no endpoints counts as converged, even after a crash.
- Steps at the same time are taken in the file's order, and before any frame arrives. A step after the run's end is refused.
- A loopback is one message. It and a trace wait 5 s for replies, or until the run ends. A trace goes 255 hops at most, and each intermediate point is a hop. A reply counts only from the bridge that sent the probe, and only one from the target's address makes it "reached".
- An intermediate point takes part in a trace only if it has heard the target on its far side, and it never forgets an address. So send a loopback to an intermediate point before you trace to it.
- A bridge counts as crashed if it doesn't start, exits with an error or before the lab asks it to, breaks the protocol, or takes longer than `--patience` (10 s) to answer or exit. It isn't restarted, and the run goes on without it. Every bridge has to answer a turn at the run's end, so only a clean exit after that turn can go unnoticed.
- A bridge breaks the protocol if it still sends frames after 100 turns at one instant, plus two for each bridge in the file. That stops a frame that circles over links with no delay, and with it any bridge that's passing the frame on.
- A crash is reported at the time when the lab notices it. With `--real-time` that's at once. Otherwise it may be any time up to the bridge's next turn, and until then the bridge's last notices still count.
- A control character in a stranger's name is printed as U+FFFD.
