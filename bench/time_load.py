"""Times one plan and four repairs of a nation that make_nation.py wrote.

usage: python3 time_load.py PROGRAM FOLDER [TRIES]

Each command's time is the median of its tries. The digest covers every plan and summary, so two
builds that give the same answers print the same one.
"""
import hashlib
import os
import statistics
import subprocess
import sys
import time

program, folder, *rest = sys.argv[1:]
tries = int(rest[0]) if rest else 5
digest = hashlib.sha256()


def measure(out, *arguments):
    """Returns the command's time in milliseconds, and its peak memory in megabytes."""
    times, peaks = [], []
    for _ in range(tries):
        if os.path.exists(out):
            os.remove(out)
        start = time.perf_counter()
        child = subprocess.Popen([program, *arguments, "-o", out], stderr=subprocess.PIPE)
        _, status, usage = os.wait4(child.pid, 0)
        times.append(1000 * (time.perf_counter() - start))
        peaks.append(usage.ru_maxrss / 1024)
        summary = child.stderr.read()
        assert status == 0, summary
    digest.update(summary)
    with open(out, "rb") as plan:
        while piece := plan.read(1 << 20):
            digest.update(piece)
    return statistics.median(times), max(peaks)


plan_time, plan_peak = measure(f"{folder}/plan0", "plan", f"{folder}/net0")
repairs = [
    measure(f"{folder}/plan{step}", "repair", f"{folder}/net{step}", f"{folder}/plan{step - 1}")
    for step in range(1, 5)
]
repair_time = sum(milliseconds for milliseconds, _ in repairs)
print(
    f"load {plan_time + repair_time:.0f} ms: plan {plan_time:.0f} ms and {plan_peak:.0f} MB, "
    f"repair {repair_time / 4:.0f} ms and {max(peak for _, peak in repairs):.0f} MB, "
    f"digest {digest.hexdigest()[:12]}"
)
