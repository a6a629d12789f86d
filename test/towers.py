"""What the scripts share: running the built program, and reading its work orders.

None of this shares any code with the program.
"""
import os
import re
import subprocess
import time
from typing import NamedTuple


def run(*arguments, threads=None):
    """Returns how the command ended, with its output as text. Giving `threads` also prints its time."""
    command, environment = [os.environ["PROGRAM"], *arguments], dict(os.environ)
    if threads:
        command += ["--threads", str(threads)]
        # The variable lifts the limit of one thread for each CPU.
        environment["STET_CORES"] = str(threads)

    start = time.monotonic()
    done = subprocess.run(command, env=environment, capture_output=True)
    seconds = time.monotonic() - start

    # Text mode would hide a stray carriage return.
    done.stdout, done.stderr = done.stdout.decode(), done.stderr.decode()
    if threads:
        print(f"{arguments[0]} on {threads} threads: {seconds:.2f} s, {done.stderr}", end="")
    assert seconds < 30, "even a million antennas should take seconds"
    return done


def output(done, summary_ending=""):
    """Returns what a command printed. It has to have succeeded."""
    assert done.returncode == 0 and done.stderr.endswith(f"{summary_ending}\n"), done.stderr
    return done.stdout


def searched_plan(done):
    """Returns what `plan` or `repair` printed. The fallback's summary would go on to a warning."""
    return output(done, " to revisit")


def refusal(done):
    """Returns a command's message. It has to have refused its input, and printed nothing."""
    assert (done.returncode, done.stdout) == (1, ""), (done.returncode, done.stderr)
    return done.stderr


class Order(NamedTuple):
    retired: list  # Names.
    steps: list  # Each is (stage, name, action), and an action is such as "moves from 1 to 8".
    later: list  # Each is (name, action).


def channel_after(action):
    return None if action.startswith(("pauses", "loses")) else int(action.rpartition(" ")[2])


# A name can be any word, even `moves` or `a,`, so only a word's place says what it is.
JOB = re.compile(r"([^ ]+) (pauses|(?:gets|loses|resumes on|moves from \d+ to) \d+)(?:, |$)")


def read_order(text):
    """Returns a work order's names and steps, from top to bottom. Every line has to be well formed."""
    *lines, last, after = text.split("\n")
    assert (last, after) == ("end", "")
    stage, retired, steps, later = 0, [], [], []
    for line in lines:
        if line.startswith("retire "):
            retired.append(line.removeprefix("retire "))
        elif line.startswith("stage "):
            stage += 1
            assert line == f"stage {stage}", line
        else:
            keyword, site, work = line.split(" ", 2)
            jobs = JOB.findall(work)
            assert keyword in ("visit", "later") and site.endswith(":"), line
            assert ", ".join(map(" ".join, jobs)) == work, line
            if keyword == "later":
                later += jobs
            else:
                for name, action in jobs:
                    steps.append((stage, name, action))
    return Order(retired, steps, later)
