# towers
Assigns radio channels to a nation's cell sites, and repairs the plan locally when a tower is added.

    stet build -o tmp/towers
    tmp/towers plan examples/valley.net -o tmp/valley.plan
    cat examples/valley.net examples/pier.net > tmp/grown.net
    tmp/towers repair tmp/grown.net tmp/valley.plan

The last command prints this plan. One working antenna moves, to make room for the pier's.

    channel airport-1 4
    channel hill-1 4
    channel hill-2 1
    channel town-1 8
    channel town-2 5
    blocked farm-1 by airport-1=4
    channel pier-1 1
    revisit town: town-1 moves from 1 to 8
    revisit farm: farm-1 has no channel
    revisit pier: pier-1 gets 1
    end

`-o FILE` saves the plan, all or nothing, and `-j N` uses at most N threads. A summary goes to standard error. The exit code is 0 if a plan was written, even with blocked antennas, 1 for a mistake in an input file, 2 for a wrong command line or an unreadable file, and 3 if the plan couldn't be written.

## The network file
    antenna NAME SITE CHANNELS [locked CHANNEL]
    apart NAME NAME GAP

CHANNELS is a list such as `1-8,12`. `apart` says that two antennas' channels must differ by at least GAP. Channels and gaps go from 0 to 4,294,967,295. Lines may be in any order, a name is one word, and `#` starts a comment.

## How it works
1. **Coloring.** The most crowded antennas have the highest priority. In each Jones-Plassmann round, threads give every antenna whose higher-priority neighbors are decided its lowest free channel (src/coloring.stet).
2. **Freeing.** Later rounds move the neighbors that block a left-out antenna to other free channels (src/freeing.stet). They don't move those neighbors' neighbors, so an antenna can stay blocked where a wider reshuffle would have fitted it in.
3. **Repair** keeps the old plan's channels, and runs those two steps on just the antennas that are new, or whose channels the network now rules out (src/planner.stet).

On four cores, a million antennas with seven million separations take about 1.2 s and 800 MB, and a repair takes 0.8 s. On one core, the plan takes 3 s. Freeing can take time in proportion to the square of one antenna's neighbors, which only shows with tens of thousands of them.

## What's proved, and what's tested
**Checked on every run, by a check that's proved** (src/plan.stet): assigned channels respect every separation, each is one that its antenna is allowed, and each locked antenna is on its lock. The check is proved to accept exactly the plans that do all three. If the search ever made another, the program would crash and write nothing. The check covers the network as it was read and the channels before they're printed. Reading and printing are only tested.

**Only tested,** on small random networks against plain versions of the rules, and on a million antennas by test/nation.py:
- The search's plans pass that check.
- A blocked antenna has no free channel, and is listed with exactly the neighbors that block it.
- The sites to revisit are exactly those with a blocked or changed antenna.
- A repair only retunes antennas whose channels are now ruled out, their neighbors and the neighbors of new ones. It takes none off the air unless the network rules its channel out.
- The plan is the same at any thread count. Only the script tests this, at 1, 2, 4 and 13 threads.
