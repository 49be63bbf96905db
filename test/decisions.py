#!/usr/bin/env python3
# Settles a large project with tens of thousands of decisions, by term and by line.
import os
import subprocess


def write(path, text):
    os.makedirs(os.path.dirname(path), exist_ok=True)
    with open(path, "w") as file:
        file.write(text)


def run(*arguments, **options):
    names = ["--from", "Wave Folder", "--to", "Ring Mod"]
    command = [os.environ["PROGRAM"], "old", *arguments, *names]
    return subprocess.check_output(command, text=True, **options)


def texts(flat, initials, first, last):
    for number in range(1000):
        lines = [f"lib{flat}_{10 * number + line} x\n" for line in range(10)]
        yield f"lib{flat}/{number}.c", "".join(lines) * 10
    yield "pins.h", f"{initials}_PIN\nWF_PIN\n" * 10_000
    yield "panel.svg", f'<path class="{first}"/>\n' * 100_000 + f"<text>{last}</text>"


for path, text in texts("wavefolder", "WF", "wave", "Folder"):
    write(f"old/{path}", text)

sheet = run("new", "--sheet")
assert 'change "WF_PIN": taken for the name\'s initials # 20000, first at pins.h:1\n' in sheet
assert sheet.count("inside a longer word") == 10_001

# The decisions may come from a pipe.
assert run("new", "-n", "--decide", "/dev/stdin", input=sheet) == ""

leave = 'leave "WF_PIN": taken for the name\'s initials\n'
by_line = [f"pins.h:{2 * number + 2}: {leave}" for number in range(10_000)]
write("./decided", sheet.replace("leave ", "change ") + "".join(by_line))
assert run("new", "--decide", "decided") == ""
for path, text in texts("ringmod", "RM", "ring", "Mod"):
    assert open(f"new/{path}").read() == text, path
