# towers
Assigns radio channels to a nation's cell sites, and repairs the plan locally when a tower is added.

    stet build -o tmp/towers
    tmp/towers plan examples/valley.net -o tmp/valley.plan
    cat examples/valley.net examples/pier.net > tmp/grown.net
    tmp/towers repair tmp/grown.net tmp/valley.plan

The last command prints this plan. One working antenna moves, to make room for the pier's.

    channel airport-1 4
    channel hill-1 4
    channel hill-2 1
    channel town-1 8
    channel town-2 5
    blocked farm-1 by airport-1=4
    channel pier-1 1
    revisit town: town-1 moves from 1 to 8
    revisit farm: farm-1 has no channel
    revisit pier: pier-1 gets 1
    end

`-o FILE` saves the plan, all or nothing, and `-j N` uses at most N threads. A summary goes to standard error. The exit code is 0 if a plan was written, even with blocked antennas, 1 for a mistake in an input file, 2 for a wrong command line or an unreadable file, and 3 if the plan couldn't be written.

## The network file
    antenna NAME SITE CHANNELS [locked CHANNEL]
    apart NAME NAME GAP

CHANNELS is a list such as `1-8,12`. `apart` says that two antennas' channels must differ by at least GAP. Channels and gaps go from 0 to 4,294,967,295. Lines may be in any order, a name is one word, and `#` starts a comment.

## How it works
1. **Coloring.** The most crowded antennas have the highest priority. In each Jones-Plassmann round, threads give every antenna whose higher-priority neighbors are decided its lowest free channel (src/coloring.stet).
2. **Freeing.** Later rounds move the neighbors that block a left-out antenna to other free channels (src/freeing.stet). They don't move those neighbors' neighbors, so an antenna can stay blocked where a wider reshuffle would have fitted it in.
3. **Repair** keeps the old plan's channels, and runs those two steps on just the antennas that are new, or whose channels the network now rules out (src/planner.stet).

## Speed
On four cores, a million antennas with nearly eight million separations (250 MB) take about 0.35 s and 160 MB to plan, and 0.17 s and 110 MB to repair. On one core they take 1 s and 0.4 s. To time that load:

    python3 bench/make_nation.py tmp/nation
    python3 bench/time_load.py tmp/towers tmp/nation

Any valid file gives the plan that the plain method would, but these are the quickest:
- Lines that are laid out like the one before, and listed site by site (src/shape.stet, src/draft.stet).
- Names of up to 11 bytes, of which a site's differ only in their last character (src/names.stet, src/roster.stet).
- Channels within 62 of the network's lowest, and gaps below 16 (src/window.stet, src/graph.stet).

A repair only builds the links of the antennas that it could tune (src/survey.stet). A file with a mistake is read again, whole and plainly, to find it (src/proofreading.stet), so refusing a nation takes about a second. Freeing can take time in proportion to the square of one antenna's neighbors, which only shows with tens of thousands of them.

## What's proved, and what's tested
**Checked on every run, by a check that's proved** (src/plan.stet): assigned channels respect every separation, each is one that its antenna is allowed, and each locked antenna is on its lock. The check is proved to accept exactly the plans that do all three. If the search ever made another, the program would crash and write nothing. The check covers the network as it was read and the channels before they're printed. Reading, which includes looking up names and packing the separations, and printing are only tested.

**Only tested,** on small random networks against plain versions of the rules, and on a million antennas by test/nation.py:
- The search's plans pass that check.
- A blocked antenna has no free channel, and is listed with exactly the neighbors that block it.
- The sites to revisit are exactly those with a blocked or changed antenna.
- A repair only retunes antennas whose channels are now ruled out, their neighbors and the neighbors of new ones. It takes none off the air unless the network rules its channel out.
- A plan and a repair choose exactly the channels of a plain, one-thread version of the method (src/plain_planner.tests). That's tested on networks of up to about 300 antennas.
- The fast readers refuse exactly the files in which the plain ones find a mistake. That's tested on small damaged files.
- The plan is the same at any thread count. Only the script tests this, at 1, 2, 4 and 13 threads.
