# towers
Assigns radio channels to a nation's cell sites, and repairs the plan locally when a tower is added.

    stet build -o tmp/towers
    tmp/towers plan examples/valley.net -o tmp/valley.plan
    cat examples/valley.net examples/pier.net > tmp/grown.net
    tmp/towers repair tmp/grown.net tmp/valley.plan

The last command prints this plan. One working antenna moves, to make room for the pier's.

    channel airport-1 4
    channel hill-1 4
    channel hill-2 1
    channel town-1 8
    channel town-2 5
    blocked farm-1 by airport-1=4
    channel pier-1 1
    revisit town: town-1 moves from 1 to 8
    revisit farm: farm-1 has no channel
    revisit pier: pier-1 gets 1
    end

`-o FILE` saves the plan, all or nothing, and `-j N` uses at most N threads. A summary goes to standard error. The exit code is 0 if a plan was written, even with blocked antennas, 1 for a mistake in an input file or a repair that would drop too many antennas, 2 for a wrong command line or an unreadable file, and 3 if the plan couldn't be written. A closed pipe ends it quietly with 141.

## The network file
    antenna NAME SITE CHANNELS [locked CHANNEL]
    apart NAME NAME GAP

CHANNELS is a list such as `1-8,12`. `apart` says that two antennas' channels must differ by at least GAP. Channels and gaps go from 0 to 4,294,967,295. Lines may be in any order, a name is one word, and `#` starts a comment.

## Retiring a tower
Delete its antennas and their separations from the network, and say with `--drop N` how many antennas may leave the plan. The hill has two:

    grep -v hill- examples/valley.net > tmp/retired.net
    tmp/towers repair tmp/retired.net tmp/valley.plan --drop 2 -o tmp/valley.plan

Without `--drop`, N is 0. If the network lacks more than N of the old plan's antennas, the repair is refused, and says how many and which is first. Renaming an antenna drops its old name. `plan` and `repair` both refuse a network without any antenna, whatever the options. A refused command prints no plan, and leaves the `-o` file as it was.

**That doesn't catch every damaged network.** A network has no `end` line, so one that lost only separations, or only antennas that the old plan never had, can't be told from one that was edited on purpose. It's taken as it is. `plan` has no old plan to compare with, so it can't notice lost antennas either.

## How it works
1. **Coloring.** The most crowded antennas have the highest priority. In each Jones-Plassmann round, threads give every antenna whose higher-priority neighbors are decided its lowest free channel (src/coloring.stet).
2. **Freeing.** Later rounds move the neighbors that block a left-out antenna to other free channels (src/freeing.stet). They don't move those neighbors' neighbors, so an antenna can stay blocked where a wider reshuffle would have fitted it in.
3. **Repair** keeps the old plan's channels, and runs those two steps on just the antennas that are new, or whose channels the network now rules out (src/planner.stet). It ends by undoing the moves that are no longer needed, and by putting back on the air any working antenna that has given way to another.
4. **The check** holds the result to the rules before anything is written (src/plan.stet). If a bug ever made it fail, a plain method would make the plan instead, and the summary would say so (src/fallback.stet). That one moves nobody to make room, so it leaves more antennas out.

## Speed
On four cores, a million antennas with nearly eight million separations (250 MB) take about 0.35 s and 160 MB to plan, and 0.17 s and 110 MB to repair. On one core they take 1 s and 0.4 s. To time that load:

    python3 bench/make_nation.py tmp/nation
    python3 bench/time_load.py tmp/towers tmp/nation

Any valid file gives the plan that the plain method would, but these are the quickest:
- Lines that are laid out like the one before, and listed site by site (src/shape.stet, src/draft.stet).
- Names of up to 11 bytes, of which a site's differ only in their last character (src/names.stet, src/roster.stet).
- Channels within 62 of the network's lowest, and gaps below 16 (src/window.stet, src/graph.stet).

The check's work grows with the blocked antennas: with nearly half of a nation blocked, a plan takes about a second and 340 MB. A repair only builds the links of the antennas that it could tune (src/survey.stet). A file with a mistake is read again, whole and plainly, to find it (src/proofreading.stet), so refusing a nation takes about a second.

Freeing is slow on these made-up networks, since it never gives up:
- A hub whose neighbors are on different channels, with gaps in the thousands. The time grows with the square of the neighbors: 1 s for 40,000, and 15 s for 160,000.
- Antennas that all interfere with each other, and all need room made or all have to move. It grows with their cube: 0.2 s for 250, and 10 s for 1,000.
- A blocked antenna and its blocker whose lists of channels have many ranges. It grows with their square: 10 s for 80,000.

## What's proved, and what's tested
The rules' numbers are those of NOTES.md. The claims state them in src/rules.stet and src/main.stet, and the file's text in src/plan_text.stet. Every proof is about the network and the old plan as they were read, and about runs that don't crash.

**Checked on every run, by a check that's proved** to accept exactly the plans that do all of this. It reads the separations, and not the search's graph.
- Assigned channels respect every separation, each is one that its antenna is allowed, and each locked antenna is on its lock (rules 1 to 3).
- An antenna has no channel only if every one of its channels is blocked (rule 4).
- A repair retunes no locked antenna, and leaves none retuned whose old channel is free. It only retunes one whose channel the network now rules out, a neighbor of such an antenna, or a neighbor of an added one. Only the first kind can lose its channel (rules 3, 6 and 7). A channel is *ruled out* if it's no longer allowed, or is too close to a neighbor's lock or to a neighbor's old channel that's still allowed.
- An antenna only goes off the air if its old channel is no longer allowed, or a neighbor that ruled it out is still too close to it. Each of its channels is then blocked by an antenna that's locked or was on the air, and not just by added or formerly blocked ones (rule 7).

**Proved:**
- If the search's plan fails that check, the fallback's passes it, unless the locks clash with each other or with the old plan.
- The plan's text has one line for each antenna, in order. It gives the channel that was checked, or else exactly the neighbors that block the antenna, with their channels.
- The `revisit` lines name exactly the antennas that have no channel, or after a repair, a different one than before. Each is under its site, with its old channel and its new one.
- No plan is written for a network without antennas, and no repair is written if more antennas were found to be removed than `--drop` allows (rule 8). Finding them is only tested.
- A command that ends with 1 or 2 hasn't started to write a plan, and nothing else edits a file (rule 9).
- Packing a batch of separations loses none, and changes no pair or gap. Putting ids in place of their names keeps every gap, uses the ids that the index gives, and refuses an antenna that's apart from itself.
- Merging an antenna's ranges of channels adds none and drops none.

**Enforced by the compiler:** planning and making the text use no port, so they can't ask for the number of threads, the time or a random number, and their threads can't edit the same data.

**Only tested:**
- **Reading.** That covers turning lines into antennas, batches of separations, old channels and removed antennas' names, the index of names, and that an antenna is printed under its own name and site. The check can't see a slip there. The readers are compared with a plain one on tidy, untidy and damaged files (src/plain_reader.tests), and refuse exactly the files in which proofreading finds a mistake. An old plan that has a locked antenna off its lock is one of those.
- **Refusing.** A repair within its `--drop` limit isn't refused, other mistakes are reported first, and the messages are right. src/main.tests cuts small networks at random lines, and test/nation.py cuts a nation.
- **Writing** the text's pieces in order, saving them all or nothing, the order of the `revisit` lines, and the summary's counts.
- **The search.** Its plans pass the check, so the fallback isn't needed, and it doesn't crash. It chooses exactly the channels of a plain, one-thread version of the method, on networks of up to about 300 antennas (src/plain_planner.tests). How few antennas it leaves out or retunes, and which side of a clash keeps its channel, rest on that. The check would let two neighbors of an added antenna swap channels for nothing.
- **The plan is the same at any thread count** (rule 5). test/nation.py tries a million antennas on 1 to 13 threads. test/threads.py tries four networks of 21,000 antennas, which have hubs, wide bands, large gaps and long names, and repairs each after clashes, new locks and removals. Both scripts also check the plans against the rules, with code of their own.
