# towers
Assigns radio channels to a nation's cell sites, repairs the plan locally when a tower is added, and gives crews a safe order for the work.

    stet build -o tmp/towers
    tmp/towers plan examples/valley.net -o tmp/valley.plan
    cat examples/valley.net examples/pier.net > tmp/grown.net
    tmp/towers repair tmp/grown.net tmp/valley.plan

The last command prints this plan. One working antenna moves, to make room for the pier's.

    channel airport-1 4
    channel hill-1 4
    channel hill-2 1
    channel town-1 8
    channel town-2 5
    blocked farm-1 by airport-1=4
    channel pier-1 1
    revisit town: town-1 moves from 1 to 8
    revisit farm: farm-1 has no channel
    revisit pier: pier-1 gets 1
    end

`-o FILE` saves the plan or work order, all or nothing, and `-j N` uses at most N threads. A summary goes to standard error. The exit code is 0 if it was written, even with blocked antennas, 1 for a mistake in an input file, an unknown site to skip or too many antennas dropped or paused, 2 for a wrong command line or an unreadable file, and 3 if the output couldn't be written. A closed pipe ends it quietly with 141.

## The network file
    antenna NAME SITE CHANNELS [locked CHANNEL]
    apart NAME NAME GAP

CHANNELS is a list such as `1-8,12`. `apart` says that two antennas' channels must differ by at least GAP. Channels and gaps go from 0 to 4,294,967,295. Lines may be in any order, a name is one word, and `#` starts a comment.

## Rolling a plan out
Don't work down the `revisit` list, since an antenna may land too close to a neighbor that hasn't moved yet. `rollout NETWORK OLD NEW` gives a safe order from the plan that's on the air to a new one:

    tmp/towers repair tmp/grown.net tmp/valley.plan -o tmp/grown.plan
    tmp/towers rollout tmp/grown.net tmp/valley.plan tmp/grown.plan

It prints this work order. Crews finish each stage before starting the next, and may do a stage's steps in any order.

    stage 1
    visit town: town-1 moves from 1 to 8
    stage 2
    visit pier: pier-1 gets 1
    end

A job *waits for* each neighbor whose old channel is too close to its new one, and goes in the earliest stage that allows. Antennas that the network no longer has get `retire` lines before stage 1, and need `--drop N` as in a repair.

NEW may be edited by hand. It has to list each of the network's antennas once, and no other, and keep every separation, allowed channel and lock. It may leave any unlocked antenna blocked. OLD may have clashes. `-o` may name none of the three files.

**Pauses.** Jobs can wait for each other in a ring, as when two neighbors swap channels. Unless another pause has already broken the ring, its last antenna in the network's order goes off the air, in the stage before the first job that waits for it:

    stage 1
    visit town: town-1 pauses
    stage 2
    visit hill: hill-1 moves from 1 to 2
    stage 3
    visit town: town-1 resumes on 1
    end

That cuts service, so `--pause N` has to allow it. Without that option, N is 0. If more than N are needed, the rollout is refused, and says how many and which is first. Each pause is the only one in some ring, so none can be left out, though a different choice of antennas might need fewer.

## Skipping a site
If crews can't reach a site, leave it out with `--skip SITE`, once for each site:

    tmp/towers rollout tmp/grown.net tmp/valley.plan tmp/grown.plan --skip pier -o tmp/first.order

It gets no visit, and its antennas stay as OLD has them. The summary counts the jobs that are left undone, and they're listed after the last stage:

    stage 1
    visit town: town-1 moves from 1 to 8
    later pier: pier-1 gets 1
    end

**A skip can hold up other sites.** A job that waits for one that's left for later is left too, since it would put the two antennas too close. So `--skip town` would leave both of those jobs. Only the jobs that go ahead are given stages and pauses. A clash in OLD stays on the air if neither antenna's job goes ahead.

**A skip doesn't cut service for nothing.** A `loses C` job at an open site is left for later too, if at least one job waits for it and all that do are left for later. But it goes ahead if C is no longer allowed, or if a neighbor is too close to C in OLD.

A SITE where the network has no antenna is refused. Crews do every `retire` line before stage 1, even with `--skip`. An antenna that they can't reach should stay in the network, with its separations, and be blocked in NEW.

**Once the site is open,** roll out the rest from what's then on the air. Don't start from OLD again, which would repeat the jobs and pauses that are done. `on-air NETWORK OLD NEW ORDER` takes the rollout's three files and its work order, and gives the plan that's on the air once crews have done all but the `later` lines:

    tmp/towers on-air tmp/grown.net tmp/valley.plan tmp/grown.plan tmp/first.order -o tmp/live.plan
    tmp/towers rollout tmp/grown.net tmp/live.plan tmp/grown.plan

That prints what's left:

    stage 1
    visit pier: pier-1 gets 1
    end

`on-air` refuses a plan or a work order that lacks its `end` line, and names it. It also refuses a work order that doesn't lead from that OLD to that NEW.

**To open skipped sites in turn,** skip those that are still closed, and run `on-air` again each time that crews finish. Its `-o` may name OLD, which is only replaced once the new text is whole. Never save over OLD with `>`, since the shell empties the file before it's read. Here the town and the pier are both closed, and the town opens first:

    cp tmp/valley.plan tmp/live.plan
    tmp/towers rollout tmp/grown.net tmp/live.plan tmp/grown.plan --skip town --skip pier -o tmp/first.order
    # Crews do first.order.
    tmp/towers on-air tmp/grown.net tmp/live.plan tmp/grown.plan tmp/first.order -o tmp/live.plan
    tmp/towers rollout tmp/grown.net tmp/live.plan tmp/grown.plan --skip pier -o tmp/second.order
    # Crews do second.order.
    tmp/towers on-air tmp/grown.net tmp/live.plan tmp/grown.plan tmp/second.order -o tmp/live.plan
    tmp/towers rollout tmp/grown.net tmp/live.plan tmp/grown.plan

## Retiring a tower
Delete its antennas and their separations from the network, and say with `--drop N` how many antennas may leave the plan. The hill has two:

    grep -v hill- examples/valley.net > tmp/retired.net
    tmp/towers repair tmp/retired.net tmp/valley.plan --drop 2 -o tmp/valley.plan

Without `--drop`, N is 0. If the network lacks more than N of the old plan's antennas, the repair is refused, and says how many and which is first. Renaming an antenna drops its old name. Every command refuses a network without any antenna, whatever the options. A refused command prints no plan, and leaves the `-o` file as it was.

**That doesn't catch every damaged network.** A network has no `end` line, so one that lost only separations, or only antennas that the old plan never had, can't be told from one that was edited on purpose. It's taken as it is. `plan` has no old plan to compare with, so it can't notice lost antennas either.

## How it works
1. **Coloring.** The most crowded antennas have the highest priority. In each Jones-Plassmann round, threads give every antenna whose higher-priority neighbors are decided its lowest free channel (src/coloring.stet).
2. **Freeing.** Later rounds move the neighbors that block a left-out antenna to other free channels (src/freeing.stet). A channel is always found if the neighbors in its way have no separations among themselves, and each can move to a free channel that's clear of it. A repair retunes no more working antennas for it than the best such channel needs at that point. **Where those neighbors do interfere with each other, a channel may be missed,** and so may one that retunes fewer. Nor are the neighbors' neighbors moved, so an antenna can stay blocked where a wider reshuffle would have fitted it in.
3. **Repair** keeps the old plan's channels, and runs those two steps on just the antennas that are new, or whose channels the network now rules out (src/planner.stet). It then undoes the moves that are no longer needed, and puts back on the air any working antenna that has given way to another. It repeats all that for as long as it leaves fewer antennas out.
4. **The check** holds the result to the rules before anything is written (src/plan.stet). If a bug ever made it fail, a plain method would make the plan instead, and the summary would say so (src/fallback.stet). That one moves nobody to make room, so it leaves more antennas out.
5. **A rollout** first sets aside the jobs that a skip holds up (src/skips.stet). It takes the antennas in order, and pauses each that closes a ring (src/rings.stet). It then gives each job and pause its stage (src/staging.stet), and checks the stages before anything is written (src/rollout.stet). It has no fallback, so a bug that failed that check would stop it with exit code 101.
6. **`on-air`** reads a work order back (src/order_lines.stet), and does its visits to OLD (src/on_air.stet).

## Speed
On four cores, a million antennas with nearly eight million separations (250 MB) take about 0.35 s and 160 MB to plan, and 0.17 s and 110 MB to repair. On one core they take 1 s and 0.4 s. To time that load:

    python3 bench/make_nation.py tmp/nation
    python3 bench/time_load.py tmp/towers tmp/nation

Any valid file gives the plan that the plain method would, but these are the quickest:
- Lines that are laid out like the one before, and listed site by site (src/shape.stet, src/draft.stet).
- Names of up to 11 bytes, of which a site's differ only in their last character (src/names.stet, src/roster.stet).
- Channels within 62 of the network's lowest, and gaps below 16 (src/window.stet, src/graph.stet).

The check's work grows with the blocked antennas: with nearly half of a nation blocked, a plan takes about a second and 340 MB. A repair only builds the links of the antennas that it could tune (src/survey.stet). A file with a mistake is read again, whole and plainly, to find it (src/proofreading.stet), so refusing a nation takes about a second.

Freeing is slow on these made-up networks, since it never gives up:
- A hub whose neighbors are on different channels, with gaps in the thousands. The time grows with the square of the neighbors: 1 s for 40,000, and 15 s for 160,000.
- Antennas that all interfere with each other, and all need room made or all have to move. It grows with their cube: 0.2 s for 250, and 10 s for 1,000.
- A blocked antenna and its blocker whose lists of channels have many ranges. It grows with their square: 10 s for 80,000.
- A repair in which one hub is in the way of many antennas that each need two or more retunes. It grows with those antennas times the hub's neighbors: a neighbor of a whole nation doubles the time that it takes to widen every gap.

A rollout of that nation takes 0.5 s and 230 MB when 400,000 antennas change channel, and `on-air` about as long. When all of a million do, one ring or chain of them takes under 2 s, and a country-wide tangle of rings about 3 s. The search for rings is on one thread, and its worst case is the square of the network's size. The slowest made-up networks that were tried have only long rings: 7 s for a million antennas with neighbors drawn at random, and 11 s for a grid whose edges wrap around.

## What's proved, and what's tested
The rules' numbers are those of NOTES.md. The claims state them in src/rules.stet and src/main.stet, and the file's text in src/plan_text.stet. Every proof is about the command line, the network and the plans as they were read, and about runs that don't crash. The proofs take the old plan to be what's on the air.

**Checked on every `plan` and `repair`, by a check that's proved** to accept exactly the plans that do all of this:
- Assigned channels respect every separation, each is one that its antenna is allowed, and each locked antenna is on its lock (rules 1 to 3).
- An antenna has no channel only if every one of its channels is blocked (rule 4).
- A repair retunes no locked antenna, and leaves none retuned whose old channel is free. It only retunes one whose channel the network now rules out, a neighbor of such an antenna, or a neighbor of an added one. Only the first kind can lose its channel (rules 3, 6 and 7). A channel is *ruled out* if it's no longer allowed, or is too close to a neighbor's lock or to a neighbor's old channel that's still allowed.
- An antenna only goes off the air if its old channel is no longer allowed, or a neighbor that ruled it out is still too close to it. Each of its channels is then blocked by an antenna that's locked or was on the air, and not just by added or formerly blocked ones (rule 7).

**Checked on every rollout, by checks that are proved** to accept exactly what does all of this:
- NEW lists each of the network's antennas and no other, and keeps every separation, allowed channel and lock.
- In whatever order a stage's steps are done, no antenna is tuned too close to a neighbor that's on the air (rule 10). If two neighbors are ever too close, they were so in OLD, and no crew has touched either.
- Exactly the antennas whose channels differ have jobs in the stages, apart from those left for later, and a pause comes before its antenna's job.

**Rules 10, 11, 13 and 14 don't cover retired antennas,** since the network no longer has them. They're taken to be off before stage 1. If one is still on the air, as at a skipped site, a neighbor may be tuned too close to it.

**Proved:**
- If the usual search's plan fails its check, the fallback's plan passes it, unless the locks clash with each other or with the old plan.
- The plan's text has one line for each antenna, in order. It gives the channel that was checked, or else exactly the neighbors that block the antenna, with their channels.
- The `revisit` lines name exactly the antennas that have no channel, or after a repair, a different one than before. Each is under its site, with its old channel and its new one.
- No plan is written for a network without antennas, and no repair is written if more antennas were found to be removed than `--drop` allows (rule 8). Finding them is only tested.
- No work order is written with more pauses than `--pause` allows (rule 12), or if more antennas were found to be removed than `--drop` allows (rule 8). That each pause is needed is only tested. `--pause` doesn't limit the antennas that lose their channels because NEW has them blocked.
- After the last stage, each antenna is as NEW has it, except for those left for later, which are as OLD has them. Without `--skip`, none is left (rule 11).
- No antenna at a skipped site has a job or a pause in any stage (rule 13). That the other sites' jobs go ahead wherever they can is only tested.
- A work order is made from exactly the jobs and pauses that were checked, in order of their stages, and the jobs left for later. Turning them into `visit` and `later` lines is only tested.
- `on-air` writes a plan only if the work order's jobs start from OLD, and its `later` jobs are all that's left to reach NEW. Each antenna is then as its last visit left it, or as OLD has it if it had none (rule 14). Reading the work order, checking its `retire` lines, accepting a good one and turning the channels into text are only tested.
- A command that ends with 1 or 2 hasn't started to write a plan or a work order, and nothing else edits a file (rule 9).
- Three small steps of reading a network are right. Packing separations to save memory loses and changes none. Looking up their antennas keeps every gap, and refuses an antenna that's apart from itself. Merging ranges such as `1-5,3-8` adds no channel and drops none. The rest of reading is only tested.

**Enforced by the compiler:** planning and making the text can't ask for the number of threads, the time or a random number, and their threads can't edit the same data.

**Only tested:**
- **Reading.** That covers turning lines into antennas, separations, old channels and removed antennas, finding an antenna by its name, and printing it under its own name and site. The checks can't see a slip there. The readers are compared with a plain one on tidy, untidy and damaged files (src/plain_reader.tests), and refuse exactly the files in which proofreading finds a mistake. An old plan that has a locked antenna off its lock is one of those.
- **Refusing.** A repair within its `--drop` limit isn't refused, other mistakes are reported first, and the messages are right. src/main.tests cuts small networks at random lines, and test/nation.py cuts a nation.
- **Writing** the text's pieces in order, saving them all or nothing, the order of the `revisit` lines, and the summary's counts.
- **The search.** Its plans pass the check, so the fallback isn't needed, and it doesn't crash. It chooses exactly the channels of a plain, one-thread version of the method, on networks of up to about 300 antennas (src/plain_planner.tests). How few antennas it leaves out or retunes, and which side of a clash keeps its channel, rest on that. The check would let two neighbors of an added antenna swap channels for nothing.
- **Making room** misses no channel of rule 15, and retunes no more than the best one needs. Small plans and repairs are held to a search of every channel (src/freeing.tests).
- **A rollout's choices and text.** That covers which antennas are paused and that none is needless (rule 12), that each job is as early and each pause as late as it can be, which jobs a skip leaves for later and that it cuts no service for them (rule 16), that the stages pass the check, and the `retire`, `visit` and `later` lines, summary and refusals. Work orders for up to 60 antennas, and pauses for up to 200, are compared with a plain version of the rules (src/plain_rollout.tests), and the orders are carried out with each stage shuffled. After a skip, so is a second rollout of the rest. test/rollout.py and test/nation.py check the stages of a million antennas with code of their own, with and without skips, and the first compares 1 thread with 13.
- **Rolling out the rest.** test/rest.py opens skipped sites in turn, and follows the crews with code of its own. It gives `on-air` files that are cut short, mixed up, oddly named or have a byte order mark.
- **The plan is the same at any thread count** (rule 5). test/nation.py tries a million antennas on 1 to 13 threads. test/threads.py tries four networks of 21,000 antennas, which have hubs, wide bands, large gaps and long names, and repairs each after clashes, new locks and removals. Both scripts also check the plans against the rules, with code of their own.
