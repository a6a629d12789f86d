#!/usr/bin/env python3
"""Rolls out a million antennas that all change channel, and whose jobs wait in awkward shapes.

Every gap is 1, and antenna n moves from channel n % 3 to the next one. So it waits for exactly those
neighbors whose numbers leave the next remainder. The checks share nothing with the program.
"""
import random

from towers import output, read_order, refusal, run

COUNT = 999_999
rng = random.Random(1)


def roll_out(*options, threads=4):
    return run("rollout", "net", "old", "new", *options, threads=threads)


def write(order, waits):
    with open("net", "w") as file:
        file.writelines(f"antenna {n} s{n // 3} 0-2\n" for n in order)
        file.writelines(f"apart {one} {other} 1\n" for one, other in waits)


def paused_in(done, waits):
    """Checks that each job has its earliest safe stage, and each pause its latest."""
    retired, steps, later = read_order(output(done))
    assert not retired and not later
    jobs, pauses = [None] * COUNT, {}
    for stage, name, action in steps:
        n = int(name)
        if action == "pauses":
            pauses[n] = stage
        else:
            verb = "resumes on" if n in pauses else f"moves from {n % 3} to"
            assert jobs[n] is None and action == f"{verb} {(n + 1) % 3}", (name, action)
            jobs[n] = stage

    earliest, latest = [1] * COUNT, {}
    for one, other in waits:
        if other in pauses:
            latest[other] = min(latest.get(other, jobs[one]), jobs[one] - 1)
        earliest[one] = max(earliest[one], 2 if other in pauses else jobs[other] + 1)
    assert jobs == earliest and pauses == latest
    return sorted(pauses)


for name, shift in (("old", 0), ("new", 1)):
    with open(name, "w") as file:
        file.writelines(f"channel {n} {(n + shift) % 3}\n" for n in range(COUNT))
        file.write("end\n")

# One ring of everyone, in no order, takes a stage for each antenna.
order = list(range(COUNT))
rng.shuffle(order)
ring = [(n, (n + 1) % COUNT) for n in range(COUNT)]
write(order, ring)
assert f"pause 1 antenna, starting with {order[-1]}." in refusal(roll_out())
done = roll_out("--pause", "1")
assert done.stderr == "towers: 1,000,000 stages, 1,000,000 visits, 1 paused\n"
assert paused_in(done, ring) == [order[-1]]

# One skipped site holds up that whole ring, which then needs no pause.
done = roll_out("--skip", "s7")
assert done.stderr == "towers: 0 stages, 0 visits, 0 paused, 999,999 left for later\n"
later = {}
for n in order:
    later.setdefault(n // 3, []).append(f"{n} moves from {n % 3} to {(n + 1) % 3}")
assert done.stdout == "".join(f"later s{site}: {', '.join(jobs)}\n" for site, jobs in later.items()) + "end\n"

# Half of the antennas form a chain, and each of the rest closes a ring with a long stretch of it.
half = 499_998
fan = [(n, n + 1) for n in range(half - 1)]
for n in range(half, COUNT):
    start, end = sorted(rng.sample(range(0, half, 3), 2))
    fan += [(n, start + (n + 1) % 3), (end + (n - 1) % 3, n)]
write(range(COUNT), fan)
assert f"use --pause {COUNT - half}" in refusal(roll_out("--pause", str(COUNT - half - 1)))
assert paused_in(roll_out("--pause", str(COUNT - half)), fan) == list(range(half, COUNT))

# On a grid where each antenna waits for three nearby, the rings tangle across the whole country.
nearby = [1000 * row + column for row in range(-2, 3) for column in range(-3, 4)]
steps = [step for step in nearby if step % 3 == 1]
grid = [(n, (n + step) % COUNT) for step, n in zip(rng.choices(steps, k=3 * COUNT), 3 * order)]
write(order, grid)
done = roll_out("--pause", str(COUNT), threads=1)
assert roll_out("--pause", str(COUNT), threads=13).stdout == done.stdout
assert len(paused_in(done, grid)) > 10_000
