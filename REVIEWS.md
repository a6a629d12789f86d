# Reviews

## 2027-01-07, at 408fcfb
Three bugs, all in README.md's way to roll out the rest after a skip (examples/on_air.awk, run with mawk). None was found in `towers` itself.

### What was tried
- 13,500 random networks of up to 300 antennas, with 54,000 repairs and as many rollouts, against a checker written from the rules. They had odd names, untidy lines, the highest channels and gaps, clashing old plans, pauses, and skips followed by a rollout of the rest. All agreed, and none needed the fallback.
- A million antennas with a narrower band, wider gaps, channels in kHz, a neighbor of everyone, shuffled lines, long names, CR LF and 4 MB comments, some at several thread counts. The slowest repair took 10 s, and every rollout under 1 s.
- Pipes, links, a full disk, a size limit, signals, three runs saving one file, and a network that's replaced or shortened while it's read. No saved file was damaged.

### Bugs
Each starts from README.md's files, with a skip that leaves both jobs for later:

    tmp/towers rollout tmp/grown.net tmp/valley.plan tmp/grown.plan --skip town -o tmp/first.order

The right work order for the rest has `town-1 moves from 1 to 8` in stage 1, and `pier-1 gets 1` in stage 2.

**1. A plan or work order that's cut short gives an unsafe work order, with no warning.**

    head -3 tmp/valley.plan > tmp/cut.plan
    awk -f examples/on_air.awk tmp/first.order tmp/cut.plan tmp/grown.plan > tmp/live.plan
    tmp/towers rollout tmp/grown.net tmp/live.plan tmp/grown.plan

One of these should refuse, since NOTES.md says that an old plan without its `end` line is refused. Both exit with 0, and the work order is:

    stage 1
    visit town: town-1 gets 8
    visit pier: pier-1 gets 1
    end

town-1 is still on 1, so a crew that does the pier first puts two neighbors on one channel, against rule 10.
- No damaged file is needed. Skip two sites, and open one at a time. OLD is then tmp/live.plan, so the README's command becomes `awk -f examples/on_air.awk tmp/second.order tmp/live.plan tmp/grown.plan > tmp/live.plan`. The shell empties that file, which is the user's slip, but what's written looks like a whole plan and gives the same unsafe order.
- With an empty tmp/first.order, the work order is just `end`, so both jobs are forgotten. One that's cut after its first line loses the pier's job.

**2. A file name with `=` in it gives a wrong work order, with no warning.** Copy tmp/valley.plan to `rev=1.plan`, which `towers` can be given like any other name.

    awk -f examples/on_air.awk tmp/first.order rev=1.plan tmp/grown.plan > tmp/live.plan
    tmp/towers rollout tmp/grown.net tmp/live.plan tmp/grown.plan

That should give the right work order, or be refused. Both exit with 0, and it's the unsafe one above. With the first work order named `skip=town.order`, it's just `end`.

**3. The rest can't be rolled out if NEW starts with a byte order mark,** as it may after a hand edit.

    printf '\357\273\277' | cat - tmp/grown.plan > tmp/edited.plan
    awk -f examples/on_air.awk tmp/first.order tmp/valley.plan tmp/edited.plan > tmp/live.plan
    tmp/towers rollout tmp/grown.net tmp/live.plan tmp/edited.plan

That should give the right work order, since `rollout` accepts this NEW, and the script says that a plan may have the mark. It exits with 1, and says of live.plan's line 2: `expected 'channel', 'blocked', 'revisit' or 'end', but found 'channel'`. The mark in that last word is invisible.

### For the owner to decide
These are as README.md or NOTES.md says, or at least not against them, but each could hurt. All exit with 0. NOTES.md's open question, on how far a skip spreads, also still stands.
1. **A retired antenna at a skipped site stays on the air, and its channel is given away.** OLD has hill-2 on 5, the network has dropped it, and NEW moves town-1 to 5. `--drop 1 --skip hill` prints `retire hill-2`, which no crew can do, then moves town-1 to 5, and says "0 left for later". Should a rollout that both retires and skips warn, or be refused?
2. **A skip can take an antenna off the air for nothing.** town-1 has only channel 1, and a new pier-1 is locked to it. `--skip pier` gives `visit town: town-1 loses 1` and `later pier: pier-1 gets 1`, so neither serves until the pier opens. Should that job be left for later too?
3. **`loses` needs no consent, and the summary doesn't count it.** A NEW with every antenna blocked switches them all off, and says "0 paused".
4. **A clash in OLD can outlast a rollout, unmentioned.** Neighbors a and b are both on 1, and NEW moves b. With b's site skipped, its `later` line looks like any other.
5. **A network that's cut short can give a plan that breaks its separations.** Cut `apart a b 12` to `apart a b 1`, with no line feed, and a and b get 4 and 1. Should a last line without a line feed be refused? A file with only carriage returns likewise ends at its first comment.
6. **An antenna can stay blocked although moving just its direct neighbors would fit it in.** README.md only gives the wider reshuffle as a limit. With a on 4 and b on 6, this repair leaves x blocked. Swap the first two lines, and a moves to 2, b moves to 1, and x gets 5.

       antenna a s 1,2,4
       antenna b t 1,6
       antenna x u 5
       apart a b 1
       apart x a 2
       apart x b 2

7. **README.md's "Retiring a tower" saves over the old plan,** which `rollout` needs as OLD. The new plan doesn't mention the retired antennas, so no `retire` lines can then be made.
8. **Made-up networks can be slow.** A repair that adds 1,000 antennas to 1,000, all interfering, took 18 s. A rollout of a million in a closed band 300 wide, in random order, where each waits for the three ahead of it, took 26 s. README.md's slowest is 11 s.
