# reclone

Copies a project folder as the start of a new product, on Linux. The old name is replaced in paths,
text and link targets, each time in the style that it had there, and uncertain matches are listed.

Build it with `stet build -o tmp/reclone`, and put that file on your PATH.

    mkdir -p shared wave-folder
    touch shared/wavefolder.h
    ln -s ../shared wave-folder/lib
    cat > wave-folder/WaveFolder.cpp <<'END'
    #include "lib/wavefolder.h"
    // Wave Folder, the best of all wavefolders
    WaveFolderWidget wave_folder(WF_PIN);
    END
    reclone wave-folder ring-mod --from 'Wave Folder' --to 'Ring Mod'

Now ring-mod/RingMod.cpp ends with `RingModWidget ring_mod(RM_PIN);`, and the list gives each
uncertain match by its place in the copy:

    RingMod.cpp:1: left "lib/wavefolder": it names a shared part
    RingMod.cpp:2: left "wavefolders": inside a longer word
    RingMod.cpp:3: changed "WF_PIN" to "RM_PIN": taken for the name's initials

| Option | What it does |
|-|-|
| `--also wfold=rmod` | Replaces an abbreviation too, in every style. It also settles initials. |
| `--keep 'Wave Folder Pro'` | Leaves a name alone in every style, and off the list. |
| `-n`, `--dry-run` | Prints the list, and copies nothing. |
| `--all` | Lists the certain and the kept matches too. |

The copy mustn't exist yet, and appears whole or not at all. Binary files are copied byte for byte.
Links to shared parts still reach them, wherever you put the copy. NOTES.md has the finer rules.

A path in a text that leads to a shared part keeps its name, and is listed. It may have spaces if it
fills a pair of double or single quotes on one line, or if each is written as `\ ` or `%20`. Any
other space ends a path, unless it's within the old name itself, since nothing shows where the path
stops. So an unquoted `../Shared Parts/wavefolder.h` is renamed.

An old name of two or more words is left and listed where they're parted by characters that are
neither letters nor digits, by `\n`, `\r` or `\t`, by references such as `&nbsp;`, or by tags, as in
`Wave<br>Folder`. It has to begin and end at word boundaries, and any other word between its words
means no match. So `microwave, folder` and `wave and folder` aren't listed.

The exit code is 0 if the copy was made, whatever is listed, 1 if it failed, 2 for a wrong command
line, and 3 if the copy was made but the list couldn't be printed.

## What's proved
- Renaming a text swaps the matches that were chosen for their replacements, and changes no other
  byte. Reading and writing the file is only tested.
- A match is only replaced if both its ends are word boundaries. Where those are is only tested.
- If the plan for a copy is accepted, it has every entry that was found, each at a path of its own.
- What's renamed as text has no zero byte in it. The rest of telling text from binary is only tested.
- A dry run writes no file, and a real run writes only by saving the copy.
- The way up and down from one folder to another, with which a link is mended, ends at that folder.
  Choosing the two folders is only tested.

The runtime checks on every file operation that nothing is written but the copy.

## What's only tested
Finding the matches, their style, abbreviations, longer names, paths in text and the printed list
are tested on examples, the matching against small models, and paths in text on generated ones too.
That binary files come out the same is tested up to 50 MB. Links are tested by having the kernel
follow random tangles of them. That the copy is whole or absent is tested with simulated kills,
power cuts, failing disks and two runs at once.
