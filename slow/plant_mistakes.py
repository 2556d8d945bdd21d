#!/usr/bin/env python3
"""Plants each mistake in mistakes.txt, one at a time, in a copy of the last commit, and fails if
its check doesn't catch it. Give it words to plant only the mistakes whose first line has one."""
import pathlib
import subprocess
import sys
import tempfile

HERE = pathlib.Path(__file__).resolve().parent

# The exit codes that mean a failed test, or a claim that isn't proved.
CAUGHT = {"test": {1}, "prove": {3, 7}}


def read_mistakes():
    _preface, *blocks = (HERE / "mistakes.txt").read_text().strip().split("\n\n")
    for block in blocks:
        heading, right, wrong = block.splitlines()
        yield heading, right.removeprefix("- "), wrong.removeprefix("+ ")


def plant(copy, heading, right, wrong):
    name, check, checked = heading.replace(":", "").split()

    def stet(command, file):
        run = subprocess.run(["stet", command, f"site/src/{file}"], cwd=copy, capture_output=True)
        return run.returncode

    source = pathlib.Path(copy, "site/src", name)
    original = source.read_text()
    if original.count(right) != 1:
        return "OUT OF DATE"
    if stet(check, checked) != 0:
        return "FAILS ANYWAY"
    source.write_text(original.replace(right, wrong))
    try:
        if stet("check", name) != 0:
            return "DOESN'T COMPILE"
        return "caught" if stet(check, checked) in CAUGHT[check] else "MISSED"
    finally:
        source.write_text(original)


def main(words):
    verdicts = []
    with tempfile.TemporaryDirectory() as copy:
        subprocess.run(["git", "clone", "--quiet", HERE.parent, copy], check=True)
        for heading, right, wrong in read_mistakes():
            if not words or any(word in heading for word in words):
                verdicts.append(plant(copy, heading, right, wrong))
                print(f"{verdicts[-1]}: {heading}: {wrong}", flush=True)

    print(f"{verdicts.count('caught')} of {len(verdicts)} were caught.")
    return 0 if set(verdicts) == {"caught"} else 1


if __name__ == "__main__":
    sys.exit(main(sys.argv[1:]))
