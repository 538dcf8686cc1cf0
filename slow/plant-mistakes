#!/usr/bin/env python3
"""Plants each mistake in mistakes.txt in a copy of the project, and fails if one isn't caught.

Run it from the project's top. With words, it plants only the mistakes whose titles have one.
"""
import shutil
import subprocess
import sys
import tempfile
from pathlib import Path


def read_mistakes():
    for entry in Path("slow/mistakes.txt").read_text().split("\n\n")[1:]:
        title, file, right, wrong = entry.strip().split("\n")
        yield title, Path("site/src", file), right.removeprefix("- "), wrong.removeprefix("+ ")


def stet(project, *arguments):
    return subprocess.run(["stet", *arguments], cwd=project, capture_output=True, text=True)


def fails(project, *arguments):
    return stet(project, *arguments).returncode != 0


def outcome(project, file):
    check = stet(project, "check")
    if "old-bytes" in check.stdout + check.stderr:
        return "caught by the record of saved yards"
    if check.returncode != 0:
        return "DOESN'T COMPILE"
    if "rules" in file.parts:
        if fails(project, "test", "site/src/rules"):
            return "caught by a test"
        if fails(project, "prove", "--time-limit", "none"):
            return "caught by a proof"
    return "caught by a test" if fails(project, "test") else "MISSED"


def main(words):
    failures = 0
    with tempfile.TemporaryDirectory() as folder:
        project = Path(folder, "project")
        shutil.copytree(".", project, ignore=shutil.ignore_patterns(".git", "tmp", "out"))
        if fails(project, "test") or fails(project, "prove"):
            sys.exit("The project fails as it is, so every mistake would seem to be caught.")

        for title, file, right, wrong in read_mistakes():
            if words and not any(word in title for word in words):
                continue
            source = file.read_text()
            (project / file).write_text(source.replace(right, wrong))
            result = outcome(project, file) if source.count(right) == 1 else "NOT FOUND ONCE"
            (project / file).write_text(source)
            failures += not result.startswith("caught")
            print(f"{result}: {title}", flush=True)
    sys.exit(1 if failures else 0)


main(sys.argv[1:])
