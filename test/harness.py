"""Runs the built program, reads what it prints, and tries a check on many random units."""
import os
import pathlib
import random
import re
import subprocess


def lanes(*arguments):
    return subprocess.run([os.environ["PROGRAM"], *arguments], capture_output=True, text=True)


def save(name, lines):
    with open(name, "w") as file:
        file.write("\n".join(lines) + "\n")


def sections(command, *options):
    """Returns the indented lines that a command prints under each heading."""
    result = lanes(command, "unit", *options)
    assert result.returncode == 0, result.stderr
    found = {}
    for line in result.stdout.splitlines():
        if line.startswith(" "):
            body.append(line)
        else:
            body = found[line.split(":")[0]] = []
    return found


def shown_accesses(lines, name, direction):
    """Lists the accesses in what transfers or recipes printed, with a load before each merge."""
    accesses = []
    for line in lines:
        if line.split()[:2] == [name, direction]:
            access = re.search(r"(load|store)\d+\(\w+", line).group()
            accesses += [access.replace("store", "load")] * ("not atomic" in line) + [access]
    return accesses


def try_seeds(count, check):
    """Lists what check(seed, rng) returns. If it fails, this shows the seed and its saved unit."""
    results = []
    for seed in range(count):
        try:
            results.append(check(seed, random.Random(seed)))
        except Exception:
            print(f"With seed {seed}:", pathlib.Path("unit").read_text(), sep="\n")
            raise
    return results
