# towers
`towers` chooses radio channels for a nation's antennas, and keeps those that interfere far enough apart. When you add a tower, it repairs the plan by retuning only nearby antennas. It then gives crews a safe order for the work.

## The network file
You describe the network in a text file, such as examples/valley.net, with two kinds of line:

    antenna NAME SITE CHANNELS [locked CHANNEL]
    apart NAME NAME GAP

CHANNELS lists what the antenna may use, such as `1-8,12`. A locked antenna is never retuned. An `apart` line says that two antennas' channels must differ by at least GAP. Channels and gaps go from 0 to 4,294,967,295. Lines may be in any order, a name is one word, and `#` starts a comment.

## From a first plan to a work order
Build the program, and make a first plan:

    stet build -o tmp/towers
    tmp/towers plan examples/valley.net -o tmp/valley.plan

Now add a tower on the pier, and repair the plan. Don't run `plan` again, since that may change channels anywhere.

    cat examples/valley.net examples/pier.net > tmp/grown.net
    tmp/towers repair tmp/grown.net tmp/valley.plan -o tmp/grown.plan
    cat tmp/grown.plan

One working antenna moves to make room. The farm's has no channel, so it's listed with the neighbor that blocks it.

    channel airport-1 4
    channel hill-1 4
    channel hill-2 1
    channel town-1 8
    channel town-2 5
    blocked farm-1 by airport-1=4
    channel pier-1 1
    revisit town: town-1 moves from 1 to 8
    revisit farm: farm-1 has no channel
    revisit pier: pier-1 gets 1
    end

**Don't work down the `revisit` list,** since an antenna may land too close to a neighbor that hasn't moved yet. Ask `rollout` for a work order from the plan that's on the air (OLD) to the new one (NEW):

    tmp/towers rollout tmp/grown.net tmp/valley.plan tmp/grown.plan

Crews finish each stage before they start the next, and may do a stage's steps in any order.

    stage 1
    visit town: town-1 moves from 1 to 8
    stage 2
    visit pier: pier-1 gets 1
    end

You may edit NEW by hand, if it still lists every antenna and keeps the network's rules. When jobs wait for each other in a ring, as in a swap, one antenna has to go off the air for a while. The rollout is then refused unless `--pause N` allows that many pauses.

Every command takes `-o FILE` to save its output, all or nothing, and `-j N` to use at most N threads. The exit code is 0 if the output was written, even with blocked antennas. It's 1 for input that's refused, 2 for a wrong command line or an unreadable file, and 3 if the output couldn't be written.

## Skipping a site
If crews can't reach a site, leave it out with `--skip SITE`, once for each site. Its jobs go on `later` lines, and so do the jobs at other sites that wait for them.

Once it opens, don't start from OLD again, which would repeat finished jobs. `on-air` gives the plan that crews have left on the air, and you roll out the rest from that:

    tmp/towers rollout tmp/grown.net tmp/valley.plan tmp/grown.plan --skip pier -o tmp/first.order
    tmp/towers on-air tmp/grown.net tmp/valley.plan tmp/grown.plan tmp/first.order -o tmp/live.plan
    tmp/towers rollout tmp/grown.net tmp/live.plan tmp/grown.plan

To open several sites in turn, repeat those steps, and skip the ones that are still closed. `on-air` may save over OLD with `-o`, but never with `>`, which empties the file before it's read.

## Retiring a tower
Delete its antennas and their separations from the network, and say with `--drop N` how many antennas may leave the plan. A renamed antenna counts as one too.

    grep -v hill- examples/valley.net > tmp/retired.net
    tmp/towers repair tmp/retired.net tmp/valley.plan --drop 2 -o tmp/retired.plan
    tmp/towers rollout tmp/retired.net tmp/valley.plan tmp/retired.plan --drop 2

**Crews do every `retire` line before stage 1,** even with `--skip`, or a neighbor may be tuned too close to an antenna that's still on the air. An antenna that they can't reach should stay in the network, with its separations, and be blocked in NEW. Then skip its site.

## Limits
- **Don't repair in place.** That loses the old plan, which `rollout` needs as OLD. Doing it a second time loses the list of retunes too.
- **A lock can't be changed in one rollout,** and deleting the antenna's line from OLD gives an unsafe order. Unlock it and allow it just the new channel, roll the move out, and then lock it.
- **A clash is settled by priority,** and not by which side costs fewer retunes. If a changed network puts old channels too close, a locked antenna keeps its own, or else the most crowded one does. All of its neighbors may have to move, or go off the air.
- **An antenna can stay blocked although it could have fitted.** Only its direct neighbors are moved for it. Where those interfere with each other, a channel may be missed. A repair may also retune more antennas than it had to.
- **A damaged network may be accepted.** It has no `end` line, so if it's cut short, the only sign is that the old plan's antennas are missing. Lost separations go unnoticed.
- **A rollout switches off every antenna that NEW has blocked,** and `--pause` doesn't limit that. It may also pause more antennas than another choice would.
- **A clash in OLD stays on the air** until one of the two antennas has its turn, which a skip can put off.
- **`--skip` needs the exact name.** It misses an antenna whose site has an invisible character in it.
- **Some networks are slow.** On four cores, a million antennas usually take under a second for each command. But making room took 10 to 15 seconds for 1,000 antennas that all interfere, for a hub with 160,000 neighbors, and for lists of 80,000 ranges. That time grows with the square or the cube of those numbers, and a hub that's in the way of many antennas adds to it. A rollout of a million antennas in long rings has taken 26 seconds.

## What's proved, and what's only tested
The proofs are about the files as they were read, and about runs that don't crash. They take OLD to be what's on the air, and retired antennas to be off.

**Every plan and repair is checked before it's written,** by a check that's proved to accept only these:
- Channels keep every separation, list of allowed channels and lock.
- An antenna has no channel only if all of its channels are blocked.
- A repair only retunes an antenna whose channel the network now rules out, or a neighbor of such an antenna or of an added one. Only the first kind can lose its channel, and none stays retuned if its old channel is free.

If a bug made that check fail, a simpler method would make the plan, and the summary would say so. That method is proved to pass unless locks conflict, but it leaves more antennas out.

**Every rollout is checked too,** by proved checks. NEW keeps the network's rules, and in whatever order a stage's steps are done, no antenna is tuned too close to a neighbor that's on the air. A bug that made the stages unsafe would stop the program with exit code 101.

**These are proved:**
- A plan's text gives exactly the channels that were checked, each blocked antenna's blockers, and the sites to revisit.
- The stages end at NEW, apart from the jobs left for later, and have no step at a skipped site.
- No more antennas are paused than `--pause` allows, and no more are dropped than `--drop` allows. Finding the dropped ones is only tested.
- The channels that `on-air` works out are OLD's with the work order's visits done, and only its `later` jobs are left to reach NEW.
- A command that exits with 1 or 2 hasn't touched your saved file.

**These are only tested,** mostly against plain versions of the rules, and on up to a million antennas:
- Files are read correctly, names are looked up and printed correctly, and good input isn't refused. The checks can't see a slip in reading.
- Work orders, `on-air`'s plan and the summaries are put into words correctly, and files are saved all or nothing.
- The plan is the same at any thread count.
- The search passes the check, settles clashes by priority, and makes room with few retunes wherever the neighbors in the way don't interfere and can each move. The check alone would allow a needless swap.
- Each job is as early as it can be, no pause is needless, and a skip holds up just the jobs that it should.
