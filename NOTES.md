# Notes

## Open questions about the spec
- **What if two locked antennas are too close to each other?** No plan can keep both promises, so the network is refused, with both names.
- **What if the old plan has a locked antenna on another channel than its lock?** Either file could be the stale one, and following the lock would retune a locked antenna. So `repair` refuses, and names it.
- **What if a new lock or separation rules out a working antenna's channel, and it has no other?** The separation wins. The antenna loses its channel, and its site is listed to revisit.
- **Which sites are "to revisit"?** Taken to be those with an antenna that has no channel, and, after a repair, those with an antenna to tune.

## Rules that must always hold
1. Any two antennas that have channels are at least as far apart as I said they must be.
2. An antenna only gets a channel that I allowed it.
3. A locked antenna is never retuned.
4. An antenna is left without a channel only if every one of its channels is blocked. It's listed with exactly the neighbors that block it, and its site is listed to revisit.
5. I get the same plan, byte for byte, at any thread count.
6. Adding a tower only retunes antennas next to it, or next to one whose channel it rules out, and every retune is listed.
7. A working antenna never loses its channel just to make room for another.
