# Notes

## Open questions
- **Should a MIP drop frames of a lower level?** SPEC.md says so, and the lab follows it. IEEE 802.1ag leaves that to endpoints, so real switches may differ.
- **What should happen in a ring?** SPEC.md has no spanning tree, and without one a frame would circle forever. Going down the file, the lab blocks each link that would close a loop, and says so. Down endpoints still talk across a blocked link, but no bridge forwards over it, even after another link is cut.

## Rules that must always hold
1. No frame crosses a link that's cut, not even one that was on its way at the cut.
2. A frame arrives only at the port that's linked to its sender's, unchanged, after that link's delay.
3. An intermediate point forwards a frame of a higher level unchanged, processes one of its own level, and drops one of a lower level.
4. The lab says "converged" only when every endpoint sees exactly its configured peers: none missing, and no strangers.
5. A bridge that crashes is reported by name, and the run is marked incomplete.
6. The same topology file always gives the same report.
