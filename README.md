# Maintenance Domain Lab

Watch Ethernet connectivity fault management (IEEE 802.1ag) work across nested maintenance levels,
without racking switches. The lab starts a process for each bridge in a topology file, relays frames
between them, cuts and restores links, and reports convergence, faults, loopbacks and traces.

    stet release                                # builds out/main and out/bridge; keep them together
    out/main examples/nested.lab                # runs at once, on a simulated clock
    out/main examples/nested.lab --real-time    # takes the run's 15 seconds

The exit code is 0 for a complete run, converged or not, 1 if a bridge crashed, 2 for a bad file or
option, and 101 if the report can't be written. `--log` also logs cuts and faults to standard error,
as JSON. Crashes are always logged.
`--bridge PROGRAM` runs a bridge of your own, which gets its name as its argument and speaks the
JSON lines of [share/protocol.stet](share/protocol.stet).

## A topology file

    bridge a
      port 1
        mep acme/1 level 5 down peers 2
    bridge m
      port 1
        mip level 5
      port 2
    bridge z
      port 1
        mep acme/2 level 5 down peers 1

    link a.1 m.1 delay 2ms
    link m.2 z.1 delay 3ms loss 0.5%

    at 1s trace acme/1 to z.1
    at 2.5s cut m.2
    run 6s

That gives:

       0.005000  acme/1 sees every expected peer
       0.005000  acme/2 sees every expected peer
       0.005000  converged: every endpoint sees exactly its peers
       1.010000  trace from acme/1 to z.1: reached in 10ms
                   hop 1: m.1 in 4ms
                   hop 2: z.1 in 10ms
       2.500000  link m.2 -- z.1 is cut
       5.505000  acme/1 raises: loss of continuity with peer 2
       5.505000  acme/2 raises: loss of continuity with peer 1
       5.505000  convergence is lost
    run complete: not converged at acme/1, acme/2

| Line | What it says |
|-|-|
| `bridge NAME` | A bridge. |
| `port NAME` | A port of the bridge above. Elsewhere it's called BRIDGE.PORT. |
| `mep ASSOCIATION/ID level 0-7 down\|up [peers ID,ID] [interval 1s]` | An endpoint on the port above. A down one faces the wire, and an up one faces into the bridge. The interval is 3.3ms, 10ms, 100ms, 1s, 10s, 1m or 10m. |
| `mip level 0-7` | An intermediate point on the port above. |
| `link PORT PORT [delay 1ms] [loss 0%]` | A link, which is the same in both directions. |
| `at TIME cut PORT`, `at TIME restore PORT` | Cuts or restores the link on that port. |
| `at TIME loopback ENDPOINT to PORT`, `at TIME trace ENDPOINT to PORT` | Probes that port, at the endpoint's level. |
| `run TIME` | How long the run lasts. It's required. |
| `seed NUMBER` | Which frames the lossy links lose. It's 1 by default. |

Brackets show what's optional, with its default. Declare a name before you use it. Indentation is
free, and `#` begins a comment.

## What's proved, and what's tested

Proved, for the topology as it was read:
- **The relay** keeps no frame on a cut link, and delivers none from one. The links that are cut are
  just those that the script has cut. A frame is dropped only for a cut, for a port with no link, or
  by a draw against the link's loss, from whichever end it's sent. The relay gives up each of the
  others once, unchanged, when the link's delay is over, and a bridge's turn holds only frames that
  came to that port from the other end of its link. That the lab passes every frame into and out of
  the relay at the right time, and that the draws lose the right share, is only tested.
- **A port** forwards a frame unchanged if its level is above all of the port's points. It lets none
  past an intermediate point of a higher level, or past an endpoint of the same or a higher one. An
  intermediate point answers only its own level: a loopback to itself, and a trace to itself or to
  an address beyond it. Unless another point is in the way, it passes on such a trace with one hop
  less if it has any left, and anything else that isn't a trace or for itself unchanged. An endpoint
  counts a reply only if it has its address and level. How messages are laid out in bytes, and how a
  bridge learns addresses and takes frames from port to port, is only tested.
- **An endpoint** sees a peer only after a check that agrees with its configuration, and takes the
  sender of any other check that it can read for a stranger. It forgets each 3.5 intervals after
  that sender's last check. Its notices say just which peers it sees and which faults it has, and
  its bridge passes them all on, and asks for a turn by the next deadline. That the bridge gives
  each endpoint its checks and runs its timers, and that the lab gives the bridge that turn, is only
  tested.
- **Convergence** is reported only when every endpoint in the topology is on a bridge that isn't
  known to have crashed, and its notices say that it sees exactly its configured peers, with no
  strangers. The step that reports "sees every expected peer" is taken only when its notices say so.
  Carrying the notices from one process to the other is only tested.
- **A loopback or a trace** is called reached only after a reply from its target's port, and a
  reply from one bridge changes no other bridge's probe. Naming a reply's port from its address, and
  telling which bridge it came from, is only tested.
- **A crash,** once it's noticed, is entered in the report under the bridge's name. None of that
  bridge's endpoints counts as seeing its peers after that, and the last line says that the run is
  incomplete. Noticing it, naming it in the last line, and printing the report, is only tested.

Checked as the lab runs: each answer from a bridge has to be in turn, to name only that bridge's
ports and endpoints, to ask for a turn in the future, and not to go on sending frames while no time
passes. Otherwise the lab takes the word of a `--bridge` program, for its notices and for the
replies to its own probes.

The rest is tested: the file format, loopbacks and traces from end to end, logging, and that a file
always gives the same report.
- On generated networks with branches, rings and cuts, the report has to agree at every instant with
  a slow model, on convergence and on faults. The model's links lose all of their frames or none,
  and it leaves out a remote defect that turns on the order of events at one instant.
- On the same networks, with no cuts or loss, every endpoint probes every port, and the results and
  hops have to agree with a walk through the network.
- Simulations reorder and kill the processes of a line, a mesh and generated networks, the last two
  with lossy links. At each step they check that no frame has crossed a cut link, come to the wrong
  port or come twice. Other runs have a bridge quit after any turn, die at any moment of a real-time
  run, or send its frames anywhere.
