#!/usr/bin/env python3
"""Takes a million antennas through all four commands, and then has damaged networks refused.

The checks are written from the spec, and share nothing with the program.
"""
import itertools
import random
from array import array
from pathlib import Path

from towers import channel_after, output, read_order, refusal, run, searched_plan

SIDE = 578  # The towers stand on a square grid, with three antennas each.
COUNT = 3 * SIDE * SIDE
NEARBY = [1, 2, SIDE - 1, SIDE, SIDE + 1, 2 * SIDE]
BANDS = {
    "1-16": range(1, 17),
    "1-6,13-18": [*range(1, 7), *range(13, 19)],
    "9-16": range(9, 17),
    "1-6": range(1, 7),
}


class Network:
    def __init__(self):
        rng = random.Random(1)
        self.names = [f"t{n // 3}-{n % 3}" for n in range(COUNT)]
        self.bands = rng.choices(list(BANDS), [2, 2, 1, 4], k=COUNT)
        self.locks = {n: rng.choice(BANDS[self.bands[n]]) for n in range(0, COUNT, 3 * 97)}
        self.firsts, self.seconds, self.gaps = array("i"), array("i"), array("i")
        for sector in range(3):
            own = range(sector, COUNT, 3)
            self.add_pairs(own, range((sector + 1) % 3, COUNT, 3), [2] * len(own))
            for step in NEARBY:
                others = [n + 3 * step - sector + rng.getrandbits(2) for n in own]
                others = [other for other in others if other < COUNT]
                gaps = rng.choices([1, 1, 1, 2], k=len(others))
                self.add_pairs(own[: len(others)], others, gaps)

    def add_pairs(self, firsts, seconds, gaps):
        self.firsts.extend(firsts)
        self.seconds.extend(seconds)
        self.gaps.extend(gaps)

    def pairs(self, start=0):
        return zip(self.firsts[start:], self.seconds[start:], self.gaps[start:])

    def append_to(self, path, first_antenna=0, first_pair=0):
        names = self.names
        with open(path, "a") as file:
            for n in range(first_antenna, len(names)):
                lock = f" locked {self.locks[n]}" if n in self.locks else ""
                file.write(f"antenna {names[n]} t{n // 3} {self.bands[n]}{lock}\n")
            file.writelines(f"apart {names[a]} {names[b]} {g}\n" for a, b, g in self.pairs(first_pair))


def check(network, plan):
    """Returns each antenna's channel, and the sites to revisit."""
    names = network.names
    lines = plan.splitlines()
    tuned, listed = [], {}
    for n, name in enumerate(names):
        kind, named, *rest = lines[n].split()
        assert named == name and kind in ("channel", "blocked"), lines[n]
        if kind == "channel":
            tuned.append(int(rest[0]))
            assert tuned[n] in BANDS[network.bands[n]], lines[n]
        else:
            tuned.append(None)
            listed[n] = rest[1:]
    assert all(tuned[n] == lock for n, lock in network.locks.items())

    around = {n: [] for n in listed}
    for a, b, gap in network.pairs():
        if tuned[a] is None:
            around[a].append((b, gap))
        if tuned[b] is None:
            around[b].append((a, gap))
        elif tuned[a] is not None:
            assert abs(tuned[a] - tuned[b]) >= gap, (names[a], names[b])

    for n, neighbors in around.items():
        allowed = set(BANDS[network.bands[n]])
        free, blockers = set(allowed), set()
        for other, gap in neighbors:
            if tuned[other] is not None:
                taken = allowed.intersection(range(tuned[other] - gap + 1, tuned[other] + gap))
                free -= taken
                if taken:
                    blockers.add(other)
        assert not free, lines[n]
        assert listed[n] == [f"{names[other]}={tuned[other]}" for other in sorted(blockers)], lines[n]

    assert lines[-1] == "end"
    return tuned, sorted(line.split()[1].rstrip(":") for line in lines[len(names) : -1])


def check_order(network, order, before, after):
    """Checks that the steps lead to `after`, and that none is tuned while a neighbor is in its way."""
    numbers = {name: n for n, name in enumerate(network.names)}
    live, left, tuned = list(before), [None] * len(before), [0] * len(before)
    for stage, name, action in order.steps:
        n = numbers[name]
        left[n] = left[n] or stage
        live[n] = channel_after(action)
        tuned[n] = 0 if live[n] is None else stage
    assert live == after

    for a, b, gap in network.pairs():
        for one, other in ((a, b), (b, a)):
            if tuned[one] and before[other] is not None and abs(after[one] - before[other]) < gap:
                assert left[other] < tuned[one], (network.names[one], network.names[other])


def held_up(network, before, after, skipped):
    """Returns the antennas whose jobs are at these sites, wait for one that's held up, or are losses for those alone."""
    waiters, clashing = {}, set()
    for a, b, gap in network.pairs():
        for one, other in ((a, b), (b, a)):
            is_tuned = after[one] not in (None, before[one])
            if is_tuned and before[other] is not None and abs(after[one] - before[other]) < gap:
                waiters.setdefault(other, []).append(one)
        if before[a] is not None and before[b] is not None and abs(before[a] - before[b]) < gap:
            clashing.update((a, b))
    found = [n for site in skipped for n in range(3 * site, 3 * site + 3) if before[n] != after[n]]
    held = set(found)
    for n in found:
        fresh = set(waiters.get(n, [])) - held
        held |= fresh
        found.extend(fresh)
    losses = [n for n, jobs in waiters.items() if after[n] is None and held.issuperset(jobs)]
    spared = {n for n in losses if before[n] in BANDS[network.bands[n]] and n not in clashing}
    assert spared - held, "some losses should be left for later"
    return held | spared


def sites(antennas):
    return sorted({f"t{n // 3}" for n in antennas})


def check_first_plan(network):
    """Saves `net` and `plan`, and returns the plan's channels."""
    network.append_to("net")
    plan = searched_plan(run("plan", "net", threads=1))
    for threads in (2, 4, 13):
        assert searched_plan(run("plan", "net", threads=threads)) == plan
    searched_plan(run("plan", "net", "--out", "plan", threads=4))
    assert Path("plan").read_text() == plan, "a saved plan is written by other code than a printed one"

    tuned, revisit = check(network, plan)
    blocked = [n for n in range(COUNT) if tuned[n] is None]
    assert 0 < len(blocked) < 0.03 * COUNT, "the network is crowded on purpose, but 2.6% is attainable"
    assert revisit == sites(blocked)
    return tuned


def check_added_tower(network, before):
    """Adds a tower to `net`, saves `repaired`, and returns its channels."""
    # The new tower stands among eight others, and has few channels, so some of them have to move.
    old_pair_count = len(network.gaps)
    added = range(COUNT, COUNT + 3)
    neighbors = range(COUNT // 2, COUNT // 2 + 24)
    for n in added:
        network.names.append(f"t{n // 3}-{n % 3}")
        network.bands.append("1-6")
        network.add_pairs([n] * 25, [*neighbors, COUNT + (n + 1) % 3], [1] * 25)
    network.append_to("net", COUNT, old_pair_count)
    free = set(BANDS["1-6"]) - {before[n] for n in neighbors}
    assert len(free) < len(added), "the tower should have too few free channels"

    repaired = searched_plan(run("repair", "net", "plan", threads=1))
    assert searched_plan(run("repair", "net", "plan", threads=4)) == repaired
    Path("repaired").write_text(repaired)

    after, revisit = check(network, repaired)
    blocked = [n for n in range(COUNT) if before[n] is None]
    retuned = [n for n in range(COUNT) if before[n] not in (None, after[n])]
    assert retuned and all(n in neighbors and after[n] is not None for n in retuned)
    assert any(after[n] is not None for n in added)
    assert revisit == sites([*blocked, *retuned, *added])
    return after


def channel_lines(network, tuned):
    return [f"channel {name} {channel}" for name, channel in zip(network.names, tuned) if channel is not None]


def draw_live_plan(network, channels, rng):
    """Saves `live`, whose channels are drawn at random from these and so often clash, and returns them."""
    live = [network.locks.get(n, rng.choice(channels)) for n in range(COUNT)] + [None] * 3
    Path("live").write_text("\n".join([*channel_lines(network, live), "end\n"]))
    return live


def roll_out(*options):
    return run("rollout", "net", "live", "repaired", "--pause", str(COUNT), *options, threads=4)


def check_rollout(network, live, after):
    assert sum(was != now for was, now in zip(live, after)) > COUNT // 2
    check_order(network, read_order(output(roll_out(), " paused")), live, after)


def check_skips(network, live, after, rng):
    """Skips some sites, which holds up jobs at others. Saves `order`, and returns the channels that it reaches."""
    skipped = rng.sample(range(COUNT // 3), 2000)
    options = [word for site in skipped for word in ("--skip", f"t{site}")]
    text = output(roll_out(*options), " left for later")
    Path("order").write_text(text)

    order, held = read_order(text), held_up(network, live, after, skipped)
    assert len(held) > 3 * len(skipped)
    assert [name for name, _ in order.later] == [network.names[n] for n in sorted(held)]
    reached = [live[n] if n in held else now for n, now in enumerate(after)]
    check_order(network, order, live, reached)
    return reached


def check_on_air(network, reached):
    plan = output(run("on-air", "net", "live", "repaired", "order", threads=4), " left for later")
    assert [line for line in plan.splitlines() if line.startswith("channel ")] == channel_lines(network, reached)


def check_mistake_in_last_line(network):
    """A large file is read in parts, but a mistake still has its line's number in the whole."""
    with open("net", "a") as file:
        file.write("apart t0-0 nobody 1\n")
    line = len(network.names) + len(network.gaps) + 1
    assert refusal(run("plan", "net")) == f"towers: net:{line}: there's no antenna named nobody\n"


def check_cut_network(network):
    """A network that's cut at the end of a line can't wipe the plan, unless --drop allows just that."""
    kept = 655_000
    lost = COUNT - kept
    with open("net") as file, open("cut", "w") as cut:
        cut.writelines(itertools.islice(file, kept))

    plan = Path("plan").read_text()
    for option in ([], ["--drop", str(lost - 1)]):
        message = refusal(run("repair", "cut", "plan", "--out", "plan", *option))
        assert f"lacks {lost:,} antennas of the old plan, starting with {network.names[kept]}." in message
        assert Path("plan").read_text() == plan

    shortened = searched_plan(run("repair", "cut", "plan", "--drop", str(lost), threads=4))
    listed = [line.split()[1] for line in shortened.splitlines() if line.startswith(("channel", "blocked"))]
    assert listed == network.names[:kept]


def main():
    network, rng = Network(), random.Random(2)
    first = check_first_plan(network)
    repaired = check_added_tower(network, first)
    live = draw_live_plan(network, first, rng)
    check_rollout(network, live, repaired)
    reached = check_skips(network, live, repaired, rng)
    check_on_air(network, reached)
    check_mistake_in_last_line(network)
    check_cut_network(network)


main()
