#!/usr/bin/env python3
# Runs README.md's examples in order, and compares what each prints with the text shown after it.
import os
import re
import subprocess
from pathlib import Path

readme = (Path(__file__).resolve().parent.parent / "README.md").read_text()
blocks = re.findall(r"^```(sh|text)\n(.*?)^```$", readme, re.M | re.S)

# The first block builds the program, which has been done.
assert blocks[0][1].startswith("stet build")
os.mkdir("tools")
os.symlink(os.environ["PROGRAM"], "tools/reclone")
env = {**os.environ, "PATH": f"{os.path.abspath('tools')}:{os.environ['PATH']}"}

examples = blocks[1:]
assert examples and [kind for kind, _ in examples] == ["sh", "text"] * (len(examples) // 2)
for (_, commands), (_, shown) in zip(examples[::2], examples[1::2]):
    printed = subprocess.check_output(["sh", "-ec", commands], env=env, text=True)
    assert printed == shown, (commands, printed)
