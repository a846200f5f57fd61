#!/usr/bin/env python3
"""Shows that the tests catch mistakes in what's drawn, where no claim can reach.

Each mistake in mistakes.txt is planted by itself in a copy of the project, and some test has to
fail. Give one or more words to plant only the mistakes whose heading has one of them.
"""
import json
import shutil
import subprocess
import sys
import tempfile
from pathlib import Path

PROJECT = Path(__file__).resolve().parent.parent


def read_mistakes():
    for entry in (PROJECT / "slow/mistakes.txt").read_text("utf-8").strip().split("\n\n"):
        heading, right, wrong = entry.split("\n")
        yield heading, right[2:], wrong[2:]


def first_failure(copy, test_files):
    """The title of the first test that fails, if any does. Code that won't compile isn't a catch."""
    for file in test_files:
        command = ["stet", "test", str(file.relative_to(copy)), "--json"]
        run = subprocess.run(command, cwd=copy, capture_output=True, text=True)
        for item in json.loads(run.stdout)["items"]:
            if item.get("kind") == "test" and item["verdict"] == "failed":
                return item["title"]
        if run.returncode != 0:
            sys.exit(f"The tests couldn't run:\n{run.stderr}")
    return None


def main():
    words = sys.argv[1:] or [""]
    mistakes = [it for it in read_mistakes() if any(word in it[0] for word in words)]
    if not mistakes:
        sys.exit("No mistake has such a heading.")

    missed = 0
    with tempfile.TemporaryDirectory() as folder:
        copy = Path(folder) / "project"
        shutil.copytree(PROJECT, copy, ignore=shutil.ignore_patterns(".git", "tmp", "dist*"))
        test_files = sorted(copy.glob("site/src/**/*.tests"))
        if failure := first_failure(copy, test_files):
            sys.exit(f"With nothing planted, {failure} already fails.")

        for heading, right, wrong in mistakes:
            file = copy / "site/src" / heading.split(":")[0]
            source = file.read_text("utf-8")
            if source.count(right) != 1:
                sys.exit(f"{heading}\nBring this mistake up to date. Its code must appear just once.")

            # To save time, the file's own tests go first, then its neighbors', the slowest last.
            def order(tests):
                is_slow = tests.stem in ("app", "composer", "receipt", "saving")
                return (tests.parent != file.parent, tests.stem != file.stem, is_slow)

            file.write_text(source.replace(right, wrong), "utf-8")
            failure = first_failure(copy, sorted(test_files, key=order))
            file.write_text(source, "utf-8")
            missed += failure is None
            print(f"{heading}\n  {f'caught by {failure}' if failure else 'MISSED'}", flush=True)

    print(f"{len(mistakes) - missed} of {len(mistakes)} planted mistakes were caught.")
    return 1 if missed else 0


if __name__ == "__main__":
    sys.exit(main())
