#!/bin/sh
# Runs each command that README.md shows, and expects the output that's shown under it.
set -eu

python3 - "$(dirname "$0")/.." <<'PYTHON'
import os, pathlib, re, subprocess, sys

project = pathlib.Path(sys.argv[1])
readme = (project / "README.md").read_text(encoding="utf-8")
examples = re.findall(r"^```console\n\$ tmp/main (.*?)\n(.*?)^```", readme, re.S | re.M)
assert len(examples) == readme.count("$ tmp/main") > 0

for arguments, shown in examples:
    printed = subprocess.check_output([os.environ["PROGRAM"]] + arguments.split(), cwd=project,
                                      encoding="utf-8")
    assert printed == shown, f"{arguments} printed:\n{printed}"
PYTHON
