# Notes

## Rules that must always hold
1. Any two antennas that have channels are at least as far apart as I said they must be.
2. An antenna only gets a channel that I allowed it.
3. A locked antenna is never retuned.
4. An antenna is left without a channel only if every one of its channels is blocked. It's listed with exactly the neighbors that block it, and its site is listed to revisit.
5. I get the same plan, byte for byte, at any thread count.
6. Adding a tower only retunes antennas next to it, or next to one whose channel it rules out, and every retune is listed.
7. A working antenna never loses its channel just to make room for another.
8. A repair or a rollout never drops more antennas from my plan than I allowed.
9. A refused command leaves my saved plan or work order exactly as it was.
10. In whatever order crews do a stage's steps, no antenna is ever tuned too close to a neighbor that's on the air at that moment.
11. After a rollout's last stage, NEW is on the air, except that the antennas on `later` lines are as OLD has them.
12. No more antennas are paused than I allowed, and none needlessly.
13. No `visit` line names a site that I skipped.
14. Rolling out the rest starts from exactly what's on the air, or is refused.
15. Making room never misses a channel if the neighbors in its way have no separations among themselves, and each can move to a free channel that's clear of it.
16. A skip never switches off an antenna just to make room for jobs that are left for later, unless its channel clashes or is no longer allowed.

Rules 4, 6, 7 and 15 are about the plans that `plan` and `repair` make. A rollout's NEW may be edited by hand, and may retune or block any unlocked antenna. Rules 10, 11, 13 and 14 take every `retire` line to be done before stage 1.

## Other rules
- If a pair is stated more than once, its widest gap applies. A gap of 0 forbids nothing.
- Antennas at one site are only kept apart if the network says so.
- A network is refused if it repeats an antenna, names an unknown one, keeps one apart from itself, locks one to a channel that it isn't allowed, or has a name that isn't printable UTF-8. Only one mistake is reported at a time.
- A network is refused if two locked antennas are too close to each other, with both names. So is an old plan that has a locked antenna on another channel than its lock.
- A separation or a lock wins over a working antenna's only channel. The antenna loses it, and its site is listed to revisit.
- The sites to revisit are those with an antenna that has no channel, and, after a repair, those with an antenna to tune.
- Only a line feed ends a line or a comment. A carriage return counts as a space.
- A neighbor blocks an antenna if it rules out at least one of that antenna's allowed channels.
- A plan lists antennas, and each one's blockers, in the network's order. That order also breaks ties in priority, so `plan` on an edited network may change channels anywhere. Only `repair` keeps them.
- `repair` takes the old plan to be what's on the air, and lists changes from that. So repairing its own output lists no retunes.
- An old plan without its `end` line is refused, since it may have been cut short. Its `revisit` lines and blockers are ignored.
- An antenna is *removed* if the old plan has a `channel` or `blocked` line for it, and the network doesn't declare it. Each name counts once, and a renamed antenna's old name counts. A name that's only a blocker, or only on a `revisit` line, doesn't.
- Any other mistake in either file, including locks that clash, is reported ahead of a network without antennas, and that ahead of too many removed ones.
- `--drop N` goes after the word `repair` or `rollout`, and `--pause N` and `--skip SITE` after `rollout`. N is written in digits alone, and may be of any size. Anything else, or one of these options with another command, is a wrong command line.
- An old plan of just `end` is accepted, and every antenna is then added.
- If a changed network makes two old channels clash, a locked antenna keeps its own, or else the one with the higher priority does. The other is served before any added antenna.
- If a later move makes room for a working antenna that found none, it comes before an unlocked antenna that's added or was blocked, and for its old channel, before any. Working and added antennas that are left out get more turns, for as long as that leaves fewer out.
- A repair retunes no more working antennas for an antenna than the best channel of rule 15 needs, with the others as they are when its turn comes. Antennas are served one at a time, so a tower's total may not be the least. No antenna is left retuned if its old channel ends up free.
- Freeing doesn't give up after some amount of work. It moves only direct neighbors, even where one more move would fit an antenna in.
- An antenna that the old plan lists as blocked takes a channel that has come free, but nobody is retuned for it. Delete its line to have it treated as added.
- The `--out` of `repair` or `on-air` may name the old plan, but no other input. No `--out` may name the network. A rollout's may name none of its three files. That's all checked before any is read.
- If a bug makes the usual search break one of the rules above, a simpler method makes a plan that keeps them. The summary warns of that, and the exit code is still 0. That method retunes nobody to make room, and settles a clash by the network's order and not by priority.
- A rollout reports what a repair would say of NETWORK and OLD first, apart from `--drop`. Then come NEW's mistakes, then a skipped site that has no antenna, then `--drop`, and then `--pause`.
- NEW is read as an old plan is, so it needs its `end` line. It's refused for an antenna that the network lacks, then for one that it leaves out, then for a lock or a channel that isn't allowed, and then for the first separation in the network's file that it breaks.
- A clash in OLD stays on the air until one of the two antennas has its turn. It isn't served any sooner, and it outlasts the rollout if neither has a job that goes ahead.
- A job is only left for later if its site is skipped, if it waits for a job that's left for later, or by rule 16. The skip is never refused for that. A ring with one such job is left whole, and needs no pause.
- A move goes ahead even if it only makes room for a job that's left for later, and so does a `loses C` that such a move waits for.
- Any input may start with a byte order mark, and have comments and carriage returns.
- `on-air` does a work order's `visit` lines to OLD, from top to bottom. Each job must find its antenna as its line says, the `later` lines must be all that's left to reach NEW, and the `retire` lines must be exactly OLD's removed antennas. It doesn't check sites, stages or separations.
- The plan that `on-air` gives has no blockers and no `revisit` lines. It leaves out an added antenna whose job is left for later, so a repair still treats that one as added.
- A removed antenna gets its `retire` line even if OLD has it blocked. If its name isn't printable UTF-8, it's written with escapes such as `\x1b`, so that it can't control a terminal.
