# Reviews

## 2027-01-07, at 408fcfb
Three bugs, all in README.md's way to roll out the rest after a skip (examples/on_air.awk, run with mawk). None was found in `towers` itself.

### What was tried
- 13,500 random networks of up to 300 antennas, with 54,000 repairs and as many rollouts, against a checker written from the rules. They had odd names, untidy lines, the highest channels and gaps, clashing old plans, pauses, and skips followed by a rollout of the rest. All agreed, and none needed the fallback.
- A million antennas with a narrower band, wider gaps, channels in kHz, a neighbor of everyone, shuffled lines, long names, CR LF and 4 MB comments, some at several thread counts. The slowest repair took 10 s, and every rollout under 1 s.
- Pipes, links, a full disk, a size limit, signals, three runs saving one file, and a network that's replaced or shortened while it's read. No saved file was damaged.

### Bugs
Each starts from README.md's files, with a skip that leaves both jobs for later:

    tmp/towers rollout tmp/grown.net tmp/valley.plan tmp/grown.plan --skip town -o tmp/first.order

The right work order for the rest has `town-1 moves from 1 to 8` in stage 1, and `pier-1 gets 1` in stage 2.

**1. A plan or work order that's cut short gives an unsafe work order, with no warning.**

    head -3 tmp/valley.plan > tmp/cut.plan
    awk -f examples/on_air.awk tmp/first.order tmp/cut.plan tmp/grown.plan > tmp/live.plan
    tmp/towers rollout tmp/grown.net tmp/live.plan tmp/grown.plan

One of these should refuse, since NOTES.md says that an old plan without its `end` line is refused. Both exit with 0, and the work order is:

    stage 1
    visit town: town-1 gets 8
    visit pier: pier-1 gets 1
    end

town-1 is still on 1, so a crew that does the pier first puts two neighbors on one channel, against rule 10.
- No damaged file is needed. Skip two sites, and open one at a time. OLD is then tmp/live.plan, so the README's command becomes `awk -f examples/on_air.awk tmp/second.order tmp/live.plan tmp/grown.plan > tmp/live.plan`. The shell empties that file, which is the user's slip, but what's written looks like a whole plan and gives the same unsafe order.
- With an empty tmp/first.order, the work order is just `end`, so both jobs are forgotten. One that's cut after its first line loses the pier's job.

**2. A file name with `=` in it gives a wrong work order, with no warning.** Copy tmp/valley.plan to `rev=1.plan`, which `towers` can be given like any other name.

    awk -f examples/on_air.awk tmp/first.order rev=1.plan tmp/grown.plan > tmp/live.plan
    tmp/towers rollout tmp/grown.net tmp/live.plan tmp/grown.plan

That should give the right work order, or be refused. Both exit with 0, and it's the unsafe one above. With the first work order named `skip=town.order`, it's just `end`.

**3. The rest can't be rolled out if NEW starts with a byte order mark,** as it may after a hand edit.

    printf '\357\273\277' | cat - tmp/grown.plan > tmp/edited.plan
    awk -f examples/on_air.awk tmp/first.order tmp/valley.plan tmp/edited.plan > tmp/live.plan
    tmp/towers rollout tmp/grown.net tmp/live.plan tmp/edited.plan

That should give the right work order, since `rollout` accepts this NEW, and the script says that a plan may have the mark. It exits with 1, and says of live.plan's line 2: `expected 'channel', 'blocked', 'revisit' or 'end', but found 'channel'`. The mark in that last word is invisible.

### For the owner to decide
These are as README.md or NOTES.md says, or at least not against them, but each could hurt. All exit with 0. NOTES.md's open question, on how far a skip spreads, also still stands.
1. **A retired antenna at a skipped site stays on the air, and its channel is given away.** OLD has hill-2 on 5, the network has dropped it, and NEW moves town-1 to 5. `--drop 1 --skip hill` prints `retire hill-2`, which no crew can do, then moves town-1 to 5, and says "0 left for later". Should a rollout that both retires and skips warn, or be refused?
2. **A skip can take an antenna off the air for nothing.** town-1 has only channel 1, and a new pier-1 is locked to it. `--skip pier` gives `visit town: town-1 loses 1` and `later pier: pier-1 gets 1`, so neither serves until the pier opens. Should that job be left for later too?
3. **`loses` needs no consent, and the summary doesn't count it.** A NEW with every antenna blocked switches them all off, and says "0 paused".
4. **A clash in OLD can outlast a rollout, unmentioned.** Neighbors a and b are both on 1, and NEW moves b. With b's site skipped, its `later` line looks like any other.
5. **A network that's cut short can give a plan that breaks its separations.** Cut `apart a b 12` to `apart a b 1`, with no line feed, and a and b get 4 and 1. Should a last line without a line feed be refused? A file with only carriage returns likewise ends at its first comment.
6. **An antenna can stay blocked although moving just its direct neighbors would fit it in.** README.md only gives the wider reshuffle as a limit. With a on 4 and b on 6, this repair leaves x blocked. Swap the first two lines, and a moves to 2, b moves to 1, and x gets 5.

       antenna a s 1,2,4
       antenna b t 1,6
       antenna x u 5
       apart a b 1
       apart x a 2
       apart x b 2

7. **README.md's "Retiring a tower" saves over the old plan,** which `rollout` needs as OLD. The new plan doesn't mention the retired antennas, so no `retire` lines can then be made.
8. **Made-up networks can be slow.** A repair that adds 1,000 antennas to 1,000, all interfering, took 18 s. A rollout of a million in a closed band 300 wide, in random order, where each waits for the three ahead of it, took 26 s. README.md's slowest is 11 s.

## 2027-01-07, at e286b63
Three more bugs: two in examples/on_air.awk, and one in `towers repair`. The program hasn't changed since the review above, so its bugs and gaps still stand.

### What was tried
- How good a repair's choices are, against a brute-force search, on 80,000 small random networks. Each whose first plan blocked nobody gained an antenna or a tower. None needed the fallback, and no added tower left retunes that could simply be undone together.
- 18 million antennas in a 5 GB file. It took 7 s to plan, the same plan came from one thread, and a separate checker found none of its 150 million separations broken after a repair.
- Crowded networks with up to about 2,000 neighbors each, channels listed one by one, and a million antennas in 13 styles of name. Also a nation with its band moved or mirrored, every antenna renamed, every pair stated twice, one site for all, and 33,000 skips. None of those took over 6 s.
- Odd site names and numbers on the command line, closed streams, bad `-o` paths, a saved plan's mode, and a file with many mistakes at 1 to 4 threads.

### Bugs
The first two start from README.md's files, and were run with mawk. Every command exits with 0.

**1. A work order with a byte order mark gives an unsafe work order for the rest, with no warning.** An editor may add the mark on saving, and `towers` accepts it in each of its own inputs.

    tmp/towers rollout tmp/grown.net tmp/valley.plan tmp/grown.plan --skip town -o tmp/first.order
    printf '\357\273\277' | cat - tmp/first.order > tmp/edited.order
    awk -f examples/on_air.awk tmp/edited.order tmp/valley.plan tmp/grown.plan > tmp/live.plan
    tmp/towers rollout tmp/grown.net tmp/live.plan tmp/grown.plan

That should be refused, or have `town-1 moves from 1 to 8` in stage 1 and `pier-1 gets 1` in stage 2. Its only job is `pier-1 gets 1`. town-1 is still on 1, so two neighbors end up on one channel for good, against rules 10 and 11.

**2. Plans whose names are equal as numbers give a wrong work order, with no warning.** Copy tmp/valley.plan to `2027.1`, and tmp/grown.plan to `2027.10`.

    tmp/towers rollout tmp/grown.net 2027.1 2027.10 --skip pier -o tmp/first.order
    awk -f examples/on_air.awk tmp/first.order 2027.1 2027.10 > tmp/live.plan
    tmp/towers rollout tmp/grown.net tmp/live.plan 2027.10

The only job should be `pier-1 gets 1`, as in README.md. That job is missing, against rule 11, and crews are sent to give five working antennas the channels that they already have.

**3. A repair can retune more working antennas than another channel would need.** NOTES.md says that, to free a channel, it prefers the one that retunes the fewest. The old plan has a and b on 5, and c, d and e on 12, and x is added:

    antenna a hill 1,5
    antenna b town 5,9
    antenna c farm 12-13
    antenna d mill 12-13
    antenna e port 12-13
    antenna x pier 3-7,12
    apart x a 3
    apart x b 3
    apart x c 1
    apart x d 1
    apart x e 1

x should get 4, 5 or 6, with a moved to 1 and b to 9. That's two retunes, of direct neighbors, to channels that are free. The repair gives x 12, and retunes c, d and e. If x is allowed *less*, just `5,12`, it finds the two retunes.
- It can cost service. If the old plan also has x on 12, and x is now allowed just `3-7`, the answer is `x loses 12`. Allowed just `5`, it stays on the air.
- It can also hang on the order of lines. Take the network of gap 6 above, allow x `5,12`, and add c, d and e as here. That retunes three, or two with its first two lines swapped.
- It's rare where all antennas have one band: 2 of 2,299 random repairs that made room. Both retuned five where three would do.

### For the owner to decide
These are as README.md or NOTES.md says, or at least not against them, but each could hurt.
1. **A clash can retune a whole neighborhood to spare one antenna.** A mast and 50 other antennas are on 1, all are allowed 1-8, and the network now keeps the mast 1 apart from each. The most crowded has priority, so all 50 are retuned, where moving the mast would do. If all are allowed only 1, the 50 go off the air. Should the side that costs less give way?
2. **A new tower can retune a working antenna, or be left partly blocked, although it fits as things are.** That happened to 2,139 of about 39,000 random towers in narrow bands, though to none of 390 in the benchmark's nation. With a and b on 1, and every antenna allowed 1-7, these separations move a to 3. But x on 5, y on 3 and z on 7 would move nobody.

       apart x y 2
       apart x z 2
       apart y z 2
       apart x b 3
       apart y a 2
       apart z a 2

3. **README.md gives no way to change a lock, and the obvious one is unsafe.** a is on 1 and b on 3, both are allowed 1-3, and they're 2 apart. Locking a to 3 is refused, because of the old plan's line for a. With that line deleted, the work order moves b to 1 a stage before a leaves it.
4. **A skip misses antennas whose site has an invisible character,** such as a no-break or zero-width space from a spreadsheet. `--skip hill` then prints both `later hill:` and what looks like `visit hill:`. Should such names be refused?
5. **A retired antenna at a skipped site is missing from the rollout of the rest.** Following on from gap 1 above, the second work order has no `retire` line, so the crew that does reach the site isn't told to switch it off.
6. **Repairing in place twice loses the list of retunes.** After a second `repair NET live.plan -o live.plan`, even just a repeat, no file has the old channels or the first run's moves. Its summary says "0 retuned", though no crew has been out.
