#!/usr/bin/env python3
"""Runs drawn command lines with a standard output that can't be written.

Whatever prints something has to exit with 3 and say that it was lost. The rest end as they would.
"""
import os
import random
import subprocess
from collections import Counter

POSITIONS = "0 1 2 7/2 -4 -0.5".split()
OTHER_WORDS = "x -h --help -hd2 -d2 --degree=9 --failed=1 --version --".split()
BROKEN_OUTPUTS = [">&-", "1</dev/null"] + [">/dev/full"] * os.path.exists("/dev/full")


def run(arguments, redirection=""):
    command = ["sh", "-c", f'exec "$PROGRAM" "$@" {redirection}', "sh", *arguments]
    return subprocess.run(command, capture_output=True, text=True)


def check(seed):
    rng = random.Random(seed)
    arguments = rng.sample(POSITIONS, rng.randint(0, 4))
    arguments += rng.sample(OTHER_WORDS, rng.randint(0, 2))
    usual = run(arguments)
    assert (usual.returncode == 0) == bool(usual.stdout) == (not usual.stderr), usual

    for redirection in BROKEN_OUTPUTS:
        broken = run(arguments, redirection)
        if usual.stdout:
            assert broken.returncode == 3, broken
            assert broken.stderr.startswith("weights: output was lost: "), broken
        else:
            assert (broken.returncode, broken.stderr) == (usual.returncode, usual.stderr), broken
    return usual.stdout.split(" ")[0] or usual.returncode


outcomes = Counter(check(seed) for seed in range(400))
assert all(outcomes[kind] >= 10 for kind in ("usage:", "Derivative", 1, 2)), outcomes
