#!/usr/bin/env python3
"""Plants each mistake of a list in a copy of the project, and sees that its check fails.

Run it from the project's top: slow/plant_mistakes.py [LIST]
"""
import pathlib
import shutil
import subprocess
import sys
import tempfile


def read_mistakes(path):
    for block in path.read_text().strip().split("\n\n"):
        lines = [line for line in block.splitlines() if not line.startswith("#")]
        if lines:
            title, place, right, wrong = lines
            file, check = place.split(", caught by ")
            yield title, file, check, right.removeprefix("- "), wrong.removeprefix("+ ")


def copy_project(folder):
    for name in subprocess.check_output(["git", "ls-files"], text=True).splitlines():
        (folder / name).parent.mkdir(parents=True, exist_ok=True)
        shutil.copy(name, folder / name)


def passes(folder, check):
    words = ["test", f"site/src/{check}"] if check.endswith(".tests") else check.split()
    return subprocess.run(["stet", *words], cwd=folder, capture_output=True).returncode == 0


def verdict(folder, file, check, right, wrong):
    source = folder / "site/src" / file
    text = source.read_text()
    if text.count(right) != 1:
        return "NOT PLANTED, since its code isn't there just once"

    source.write_text(text.replace(right, wrong))
    try:
        if not passes(folder, "check"):
            return "NOT PLANTED, since it doesn't compile"
        return "MISSED" if passes(folder, check) else "caught"
    finally:
        source.write_text(text)


def main():
    mistakes = list(read_mistakes(pathlib.Path((sys.argv[1:] or ["slow/mistakes.txt"])[0])))
    with tempfile.TemporaryDirectory() as name:
        folder = pathlib.Path(name)
        copy_project(folder)
        for check in sorted({check for _, _, check, _, _ in mistakes}):
            if not passes(folder, check):
                sys.exit(f"{check} fails with no mistake planted.")

        caught = 0
        for title, *mistake in mistakes:
            result = verdict(folder, *mistake)
            caught += result == "caught"
            print(f"{result}: {title}", flush=True)

    print(f"{caught} of {len(mistakes)} mistakes were caught.")
    sys.exit(caught != len(mistakes))


main()
