"""Compiles C for the scripts that need to, always with the same warnings."""
import os
import shutil
import subprocess
import sys

from harness import save

WARNINGS = ["-pedantic", "-Wall", "-Wextra", "-Wconversion", "-Wshadow", "-Wstrict-prototypes",
            "-Wmissing-prototypes", "-Wundef", "-Wnull-dereference", "-Werror"]


def skip_without(*programs):
    """Ends the script as skipped, unless this machine has all of the programs."""
    for program in programs:
        if not shutil.which(program):
            save(os.environ["SKIP_FILE"], [f"there's no program called {program}"])
            sys.exit()


def cc(*arguments):
    """Fails on any warning."""
    subprocess.run(["cc", *WARNINGS, *arguments], check=True)


def exported(signature, body):
    """Defines a function that the optimizer has to keep, after the prototype that it needs."""
    return f"{signature}; {signature} {{ {body} }}"
