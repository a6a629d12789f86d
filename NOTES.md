# Notes

## Rules that must always hold
1. Any two antennas that have channels are at least as far apart as I said they must be.
2. An antenna only gets a channel that I allowed it.
3. A locked antenna is never retuned.
4. An antenna is left without a channel only if every one of its channels is blocked. It's listed with exactly the neighbors that block it, and its site is listed to revisit.
5. I get the same plan, byte for byte, at any thread count.
6. Adding a tower only retunes antennas next to it, or next to one whose channel it rules out, and every retune is listed.
7. A working antenna never loses its channel just to make room for another.
8. A repair or a rollout never drops more antennas from my plan than I allowed.
9. A refused command leaves my saved plan or work order exactly as it was.
10. In whatever order crews do a stage's steps, no antenna is ever tuned too close to a neighbor that's on the air at that moment.
11. After a rollout's last stage, NEW is on the air, except that the antennas on `later` lines are as OLD has them.
12. No more antennas are paused than I allowed, and none needlessly.
13. No `visit` line names a site that I skipped.
14. Rolling out the rest starts from exactly what's on the air, or is refused.
15. Making room never misses a channel if the neighbors in its way have no separations among themselves, and each can move to a free channel that's clear of it.
16. A skip never switches off an antenna just to make room for jobs that are left for later, unless its channel clashes or is no longer allowed.

Rules 4, 6, 7 and 15 are about the plans that `plan` and `repair` make. A rollout's NEW may be edited by hand, and may retune or block any unlocked antenna. Rules 10, 11, 13 and 14 take every `retire` line to be done before stage 1.

## Other rules
**Files**
- Any input may start with a byte order mark, and have comments. Only a line feed ends a line or a comment, and a carriage return counts as a space.
- If a pair is stated more than once, its widest gap applies. A gap of 0 forbids nothing, and antennas at one site are only kept apart if the network says so.
- A network is refused if it has no antennas, repeats one, names an unknown one, keeps one apart from itself, locks one to a channel that it isn't allowed, locks two too close together, or has a name that isn't printable UTF-8.
- A plan or a work order is refused without its `end` line. So is a plan that lists one of the network's antennas twice, or has a locked one on another channel. A plan's blockers and `revisit` lines are ignored when it's read.
- An antenna is *added* if the old plan has no `channel` or `blocked` line for it. It's *removed* if it has one, and the network doesn't declare it. Each name counts once.

**Command lines and refusals**
- `--drop` goes after the word `repair` or `rollout`, and `--pause` and `--skip` after `rollout`. N is 0 by default, is written in digits alone, and may be of any size. Anything else is a wrong command line.
- `--out` may name no input, except the old plan of `repair` or `on-air`. That's checked before any is read.
- One mistake is reported at a time, in this order: the network's, the old plan's, locks that clash, a network without antennas, NEW's, a skipped site that has no antenna, `--drop`, and `--pause`. The last two say how many antennas are needed, and which is first.
- NEW is refused for an antenna that the network lacks, then for one that it leaves out, then for a lock or a channel that isn't allowed, and then for the first separation in the network's file that it breaks.
- The summary goes to standard error. A closed pipe ends a command quietly with 141.

**Plans and repairs**
- The most crowded antennas have the highest priority, and each gets its lowest free channel. Ties depend on the network's order.
- A plan lists antennas, and each one's blockers, in the network's order. A neighbor blocks an antenna if it rules out at least one of its allowed channels. A site is listed to revisit if an antenna there has no channel, or differs from the old plan.
- A separation or a lock wins over a working antenna's only channel.
- A working antenna that needs a channel is served before any added one. If a later move makes room for it, it comes before an unlocked antenna that's added or was blocked, and for its old channel, before any. Those left out get more turns, for as long as that leaves fewer out.
- Antennas are served one at a time. A repair retunes no more working antennas for each than the best channel of rule 15 needs, with the others as they are when its turn comes. Making room never gives up after some amount of work.
- An antenna that the old plan lists as blocked takes a channel that has come free, but nobody is retuned for it. Delete its line to have it treated as added.
- The simpler method that stands in after a bug retunes nobody to make room, and settles a clash by the network's order. The exit code is still 0.

**Rollouts**
- A job *waits for* each neighbor whose old channel is too close to its new one, and goes in the earliest stage that allows.
- Unless another pause has already broken a ring, its last antenna in the network's order is paused, in the stage before the first job that waits for it.
- A job is left for later if its site is skipped, or if it waits for one that's left. So is a `loses` job under rule 16, if some job waits for it and all that do are left. Every other job goes ahead, even a move that only makes room for one that's left, and only those are given stages and pauses.
- Every removed antenna gets a `retire` line, even if OLD has it blocked. A name that isn't printable UTF-8 is written with escapes such as `\x1b`.
- `on-air` does a work order's `visit` lines to OLD, from top to bottom. It refuses unless each job finds its antenna as its line says, the `later` lines are all that's left to reach NEW, and the `retire` lines are exactly OLD's removed antennas. It doesn't check sites, stages or separations.
- The plan that `on-air` gives has no blockers and no `revisit` lines. It leaves out an added antenna whose job is left for later, so a repair still treats that one as added.
