#!/usr/bin/env python3
# Runs each of README.md's examples, and compares what it prints with what's shown.
import os
import re
import shutil
import subprocess
from pathlib import Path

project = Path(__file__).resolve().parent.parent
shutil.copytree(project / "example", "example")
readme = (project / "README.md").read_text(encoding="utf-8")
examples = re.findall(r"^    \$ (.*)\n((?:    [^$].*\n)*)", readme, re.MULTILINE)
assert examples
for command, shown in examples:
    words = [os.environ["PROGRAM"] if word == "out/latest-pages" else word for word in command.split()]
    done = subprocess.run(words, capture_output=True, text=True)
    assert done.stderr == "", done
    assert done.stdout.splitlines() == [line[4:] for line in shown.splitlines()], done
