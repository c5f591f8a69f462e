#!/usr/bin/env python3
# Runs README.md's examples in order. A text block has to be the end of what the one before it printed.
import os
import pathlib
import re
import subprocess

os.mkdir("bin")
os.symlink(os.environ["PROGRAM"], "bin/stocktake")
os.environ["PATH"] = os.path.abspath("bin") + os.pathsep + os.environ["PATH"]

readme = (pathlib.Path(__file__).resolve().parent.parent / "README.md").read_text()
blocks = re.findall(r"^```(\w*)\n(.*?)^```$", readme, re.MULTILINE | re.DOTALL)
assert {kind for kind, _ in blocks} == {"sh", "text"}

for kind, body in blocks:
    if kind == "sh":
        done = subprocess.run(["sh", "-ec", body], capture_output=True, text=True, timeout=60)
        assert done.returncode == 0 and done.stderr == "", f"{body}\n{done.stderr}"
    else:
        assert done.stdout.endswith(body), done.stdout
