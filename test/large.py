#!/usr/bin/env python3
# Clones a project with many files, large files, and lines made to slow the search down.
import filecmp
import os
import random
import subprocess


def write(path, contents):
    os.makedirs(os.path.dirname(path), exist_ok=True)
    with open(path, "wb") as file:
        file.write(contents)


def fill(top, flat, pascal):
    for number in range(5000):
        write(f"{top}/{flat}_{number % 50}/{pascal}_{number}.h", f"class {pascal};".encode())
    write(f"{top}/{flat}.wav", random.Random(1).randbytes(50_000_000))
    write(f"{top}/board.step", f"{'a wide wave of words ' * 20}{pascal}\n".encode() * 100_000)
    write(f"{top}/runs", (f"{flat}/" * 2000 + f"{flat}_" * 20_000).encode())
    write(f"{top}/gaps", b"wave" + b" " * 5_000_000 + b"w" * 1_000_000)
    write(f"{top}/tags.svg", b'<path class="wave"/><g id="x"/>\n' * 200_000)
    write(f"{top}/panel.svg", b'<path class="wave"/>\n' * 100_000 + b"<text>Folder</text>")
    write(f"{top}/open_tags", b"wave<" * 500_000 + b">" + b" " * 1_000_000 + b"wave<" * 500_000)
    write(f"{top}/bundle.js", (f"var a={pascal}.x(1,2)/3;" * 100 + "'x';").encode() * 200)
    write(f"{top}/table.js", (f"'a/b',[{pascal}{',[1]' * 80}]," * 20 + "'x'\n").encode() * 500)
    write(f"{top}/all.d", b" /usr/include/stdio.h $(OUT)/a.o ../shared/knobs.h \\\n" * 300_000)
    write(f"{top}/slashes", b"".join(run * 300_000 for run in [b"../", b' "/a', b"$(a)/", b"\\"]))
    write(f"{top}/lists", f"v?/{{a,[1]({flat})}}/*_{flat}&".encode() * 5000)
    write(f"{top}/panel.eps", b"\n ".join([b"9jqo^Blb,F(f" * 6] * 200_000) + b"~>" * 100_000)
    write(f"{top}/{'/'.join([flat] * 150)}/deep", flat.encode())


def paths(top):
    return sorted(os.path.relpath(f"{at}/{n}", top) for at, _, names in os.walk(top) for n in names)


fill("old", "wavefolder", "WaveFolder")
fill("expected", "ringmod", "RingMod")
names = ["--from", "Wave Folder", "--to", "Ring Mod"]
listed = subprocess.check_output([os.environ["PROGRAM"], "old", "new"] + names)
assert len(listed.splitlines()) == 100_000 and len(listed) < 30_000_000
assert paths("new") == paths("expected")
for path in paths("new"):
    assert filecmp.cmp(f"new/{path}", f"expected/{path}", shallow=False), path

# Each entry is compared with many patterns, of which one has stars to slow that down.
patterns = [f"*.{number}" for number in range(50)] + ["*r*/" * 100 + "x", "*_*", "*.*", "runs"]
flags = [f"--skip={pattern}" for pattern in patterns + ["gaps", "lists", "open_tags", "slashes"]]
listed = subprocess.check_output([os.environ["PROGRAM"], "old", "less", "--all"] + names + flags)
assert listed.count(b"given to --skip") == 63
assert paths("less") == ["ringmod/" * 150 + "deep"]
