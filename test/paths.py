#!/usr/bin/env python3
# Has the kernel judge the paths in texts: in random tangles of folders and links, a path is listed
# if the copy's version of it misses the same shared part, or the copy's version of the project's
# own entry. One that still works isn't listed as broken.
import os
import random
import re
import subprocess

OWN = ["src", "src/wave_folder", "my doc", ".git"]
SHARED = ["shared", "shared/wave_folder", "far/away"]
BROKEN = "this path won't reach the right place from the copy"


def wander(rng, start, top):
    """Returns a path that leads somewhere, by a random walk that stays below top."""
    first = rng.choice(["..", "..", "..", top, "~"])
    names, at = [first], os.path.dirname(start) if first == ".." else top
    for _ in range(rng.randint(1, 6)):
        if os.path.isdir(at):
            names.append(rng.choice(sorted(os.listdir(at)) + [".."] * (3 if at != top else 0)))
            at = os.path.realpath(os.path.join(at, names[-1]))
    return "/".join(names + ["out.hex"] * (os.path.isdir(at) and rng.random() < 0.2))


def follow(folder, path, top):
    whole = os.path.join(folder, re.sub("^~", top, path))
    if os.path.exists(whole.removesuffix("/out.hex")):
        return os.path.realpath(whole)


def check(seed, skip=()):
    rng = random.Random(seed)
    top = os.path.realpath(str(seed))
    project = f"{top}/modules/{rng.choice(['wave_folder', 'm12'])}"
    copy = top + rng.choice(["/modules/ring_mod", "/modules/m13", "/far/ring_mod", "/far/away/m12"])
    folders = [project] + [f"{project}/{f}" for f in OWN] + [f"{top}/{f}" for f in SHARED]
    for folder in folders:
        os.makedirs(folder)
        open(f"{folder}/{rng.choice(['wave_folder.h', 'knobs.h'])}", "w").close()
    for number in range(6):
        os.symlink(rng.choice(folders), f"{rng.choice(folders)}/link{number}")

    texts = {f"{at}/uses": [wander(rng, at, top) for _ in range(20)] for at in folders[:4]}
    for text, paths in texts.items():
        slashes = [rng.choice(["/", "/", "\\", "\\\\"]) for _ in paths]
        with open(text, "w") as file:
            file.writelines(f'cat "{p.replace("/", slash)}"\n' for p, slash in zip(paths, slashes))

    command = [os.environ["PROGRAM"], project, copy, "--from", "wave_folder", "--to", "ring_mod"]
    command += [f"--skip={pattern}" for pattern in skip]
    options = dict(check=True, capture_output=True, text=True, env={**os.environ, "HOME": top})
    rehearsed = subprocess.run(command + ["-n"], **options).stdout
    listed = subprocess.run(command, **options).stdout
    assert rehearsed == listed, seed

    def counterpart(path):
        if path != project and not path.startswith(project + "/"):
            return path
        return copy + path[len(project):].replace("wave_folder", "ring_mod")

    for text, paths in texts.items():
        if os.path.basename(os.path.dirname(text)) in skip:
            continue
        new_text = counterpart(text)
        for number, (path, line) in enumerate(zip(paths, open(new_text)), 1):
            new_path = re.sub(r"\\+", "/", line.split('"')[1])
            wanted = counterpart(follow(os.path.dirname(text), path, top))
            works = follow(os.path.dirname(new_text), new_path, top) == wanted
            place = f"{os.path.relpath(new_text, copy)}:{number}: "
            said = [entry for entry in listed.splitlines() if entry.startswith(place)]
            is_changed = any(entry.startswith(f"{place}changed") for entry in said)
            is_broken = any(entry.endswith(BROKEN) for entry in said)
            assert is_broken == (not works and not is_changed), (seed, text, path, line, said)


for seed in range(100):
    check(seed)

# A path that leads to something skipped, or through it, is broken too.
for seed in range(100, 160):
    check(seed, random.Random(seed).sample(["wave_folder", "my doc", "*.h", "link*", "link1"], 2))

# These lead to the files of whichever program opens them, and reclone has the project's open.
os.makedirs("own/old")
with open("own/old/script", "w") as file:
    file.writelines(f"cat /dev/fd/{n} /proc/self/fd/{n} /proc/self/cwd/script\n" for n in range(40))
    file.write("cat /dev/stdin\n")
for flags in [["-n"], []]:
    command = [os.environ["PROGRAM"], ".", "../new", "--from", "a1", "--to", "b2", *flags]
    listed = subprocess.check_output(command, cwd="own/old", stdin=open("own/old/script"))
    assert listed == b"", listed
