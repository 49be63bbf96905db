#!/usr/bin/env python3
# Has a shell judge the paths with wildcards: in random tangles of folders and links, one that stops
# reaching a shared part in the copy is listed, and one for the project's own files isn't.
import os
import random
import subprocess

OWN = ["src", "src/v1", "boards"]
SHARED = ["shared", "shared/v2", "shared/v2/dsp"]


def wander(rng, start, top):
    """Returns the names on the way to a folder, by a random walk that stays below top."""
    at = top if rng.random() < 0.2 else start
    names = [top] if at == top else []
    for _ in range(rng.randint(1, 4)):
        folders = [name for name in sorted(os.listdir(at)) if os.path.isdir(f"{at}/{name}")]
        names.append(rng.choice(folders + [".."] * (at != top)))
        at = os.path.realpath(f"{at}/{names[-1]}")
    return names, at


def blurred(rng, name):
    """Returns a name with a wildcard or a list for its first letter, or for all of it."""
    first, rest = name[0], name[1:]
    return rng.choice([f"?{rest}", f"[{first}z]{rest}", f"{{z,{first}}}{rest}", f"{{{name},z}}"])


def expand(folder, line):
    script = f'MCU=stm; for path in {line}; do [ ! -e "$path" ] || realpath "$path"; done'
    return set(subprocess.check_output(["bash", "-c", script], cwd=folder, text=True).split())


def check(seed):
    rng = random.Random(seed)
    top = os.path.realpath(str(seed))
    project, copy = f"{top}/modules/old", f"{top}/modules/new"
    folders = [project] + [f"{project}/{f}" for f in OWN] + [f"{top}/{f}" for f in SHARED]
    for folder in folders:
        os.makedirs(folder)
        open(f"{folder}/stm_wavefolder.h", "w").close()
    links = [f"{rng.choice(folders)}/link{number}" for number in range(seed % 4)]
    for link in links:
        os.symlink(rng.choice(folders), link)

    lines = []
    while len(lines) < 12:
        names, end = wander(rng, project, top)
        if end in folders:
            names = [blurred(rng, n) if n[0].isalpha() and rng.random() < 0.3 else n for n in names]
            endings = ["*_wavefolder.h", "${MCU}_wavefolder.h", blurred(rng, "stm_wavefolder.h")]
            last = rng.choice(endings)
            lines.append(("/".join(names + [last]), ".." not in names and top not in names))
    with open(f"{project}/uses", "w") as file:
        file.writelines(f"{line}\n" for line, _ in lines)

    command = [os.environ["PROGRAM"], project, copy, "--from", "wave_folder", "--to", "ring_mod"]
    listed = subprocess.run(command, check=True, capture_output=True, text=True).stdout
    for number, ((line, stays_inside), copied) in enumerate(zip(lines, open(f"{copy}/uses")), 1):
        shared = {path for path in expand(project, line) if not path.startswith(f"{project}/")}
        is_listed = f"uses:{number}: " in listed
        assert is_listed or shared <= expand(copy, copied.strip()), (seed, line, listed)
        assert not (is_listed and stays_inside and not links), (seed, line, listed)


for seed in range(40):
    check(seed)
