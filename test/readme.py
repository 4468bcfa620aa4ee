#!/usr/bin/env python3
"""Types README.md's examples in order, as a newcomer would. backups.py has its last two scripts."""
import os
import re
import subprocess
from pathlib import Path

README = (Path(__file__).resolve().parent.parent / "README.md").read_text()
EXAMPLES = README[README.index("## An example") : README.index("## Commands")]

os.mkdir("on_path")
os.symlink(os.path.abspath(os.environ["PROGRAM"]), "on_path/kettle")
os.environ["PATH"] = f"{Path.cwd()}/on_path:{os.environ['PATH']}"

exports = ""  # Each line gets its own shell, so that its output can be told from the others'.
printed = None
for language, block in re.findall(r"^```(\w+)\n(.*?)^```$", EXAMPLES, re.M | re.S):
    if language == "text":
        assert printed == block, printed
        continue
    for line in block.splitlines():
        print(line)
        done = subprocess.run(["sh", "-c", exports + line], capture_output=True, text=True, timeout=60)
        assert done.returncode == 0 and done.stderr == "", done.stderr
        printed = done.stdout
        assert "STOP" not in printed, printed
        if step := re.search(r"# (step \d+)", line):
            assert printed.startswith(f"{step[1]}:"), printed
        if line.startswith("export "):
            exports += f"{line}\n"
assert printed is not None, "README.md has no examples"
