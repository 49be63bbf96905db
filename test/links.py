#!/usr/bin/env python3
# Has the kernel judge the links: in random tangles of them, each link of the copy has to reach the
# same shared part as before, or the copy's version of the project's own file.
import os
import random
import subprocess

OWN = ["src", "src/wave_folder", "wave_folder"]
SHARED = ["shared", "shared/wave_folder"]


def wander(rng, start, top):
    """Returns a target that leads somewhere, by a random walk that stays below top."""
    at = top if rng.random() < 0.25 else start
    names = [top] if at == top else []
    for _ in range(rng.randint(1, 7)):
        if not os.path.isdir(at):
            break
        extra = ["."] + ([".."] * 3 if at != top else []) + ([""] if names else [])
        names.append(rng.choice(sorted(os.listdir(at)) + extra))
        at = os.path.realpath(os.path.join(at, names[-1]))
    return "/".join(names)


def check(seed, lead="", decided=None, becomes="ring_mod", skips=0, history=None):
    """Each name has `lead` before the old one, which `becomes` another in the copy."""
    rng = random.Random(seed)
    top = os.path.realpath(str(seed))
    name = f"{lead}wave_folder"
    own, shared = ([f.replace("wave_folder", name) for f in some] for some in (OWN, SHARED))
    project = f"{top}/modules/{name}"
    folders = [project] + [f"{project}/{f}" for f in own] + [f"{top}/{f}" for f in shared]
    left_out = [f"{folder}/{history}" for folder in folders[:3]] if history else []
    folders += left_out[:2] + [f"{folder}/hooks" for folder in left_out[:1]]
    for folder in folders:
        os.makedirs(folder)
        open(f"{folder}/{name}.h", "w").close()
    if history:  # It may be a link to where the history is kept.
        os.symlink(rng.choice(folders), left_out[2])
    links = []
    for number in range(25):
        folder = rng.choice(folders)
        link = f"{folder}/{rng.choice(['link', name + '.link'])}{number}"
        target = wander(rng, folder, top)
        os.symlink(target, link)
        if not os.path.exists(link):  # The kernel gives up after 40 links.
            os.remove(link)
        elif link.startswith(project):
            links.append(link)

    copy = f"{top}/{rng.choice(['modules/ring_mod', 'ring_mod', shared[1] + '/deep'])}"
    names = ["--from", "wave_folder", "--to", "ring_mod"]
    if decided:
        with open(f"{top}/decided", "w") as file:
            file.write(decided)
        names += ["--decide", f"{top}/decided"]
    skipped = rng.sample(folders[1:4] + links, min(skips, 3 + len(links)))
    names += [f"--skip=.{path[len(project):]}" for path in skipped]
    command = [os.environ["PROGRAM"], project, copy] + names
    listed = subprocess.run(command, check=True, capture_output=True, text=True).stdout.splitlines()

    def is_skipped(path):
        return any(f"{path}/".startswith(f"{other}/") for other in skipped + left_out)

    def counterpart(path):
        if path != project and not path.startswith(project + "/"):
            return path
        return copy + path[len(project):].replace("wave_folder", becomes)

    for link in links:
        new_link = counterpart(link)
        assert os.path.lexists(new_link) != is_skipped(link), (seed, link)
        if is_skipped(link):
            continue
        line = f"{new_link[len(copy) + 1:]}: this link leads to something that isn't copied"
        assert (line in listed) == is_skipped(os.path.realpath(link)), (seed, link)
        if line in listed:
            continue
        old_target, new_target = os.readlink(link), os.readlink(new_link)
        problem = f"seed {seed}: {link} -> {old_target} became {new_link} -> {new_target}"
        assert os.path.exists(new_link), problem
        assert os.path.realpath(new_link) == counterpart(os.path.realpath(link)), problem
        assert os.path.isabs(new_target) == os.path.isabs(old_target), problem


for seed in range(150):
    check(seed)

# Links follow the names that are decided, and a place in the project covers none of them.
for seed in range(150, 200):
    line = '"libwave_folder": inside a longer word\n'
    check(seed, "lib", f"change {line}src: leave {line}")
for seed in range(200, 250):
    line = '"wave_folder": the name\n'
    check(seed, "", f"leave {line}src: change {line}", becomes="wave_folder")

# A link holds whatever is skipped on its way, and is listed if what it leads to is skipped.
for seed in range(250, 400):
    check(seed, skips=1 + seed % 4)

# So it does through the history, which is left behind without being asked.
for seed in range(400, 520):
    check(seed, skips=seed % 2, history=[".git", ".hg", ".svn"][seed % 3])
