# reclone

reclone copies a project folder as the start of a new product, on Linux. You give it the old name
and the new one. It replaces the name in file names, text and link targets, each time in the style
that it had there, so `wave_folder` becomes `ring_mod` and `WaveFolder` becomes `RingMod`. Then it
lists the places that it wasn't sure about, for you to check. It never changes the project itself.

Whatever is outside the project, such as a library that several products use, is a *shared part*.
Shared parts keep their names, and the copy's links still reach them.

## Making a copy
Build the program from this folder, and go to an empty one to try it:

```sh
stet build -o tmp/reclone
export PATH="$PWD/tmp:$PATH"
cd "$(mktemp -d)"
```

The examples run in the order shown. This one makes a small project with a link to a shared folder,
and copies it:

```sh
mkdir shared wave-folder
touch shared/wavefolder.h
ln -s ../shared wave-folder/lib
cat > wave-folder/WaveFolder.cpp <<'END'
#include "lib/wavefolder.h"
// Wave Folder, the best of all wavefolders
WaveFolderWidget wave_folder(WF_PIN);
END
reclone wave-folder ring-mod --from 'Wave Folder' --to 'Ring Mod'
```

It prints *the list*, which gives each uncertain match by its place in the copy:

```text
RingMod.cpp:1: left "lib/wavefolder": it names a shared part
RingMod.cpp:2: left "wavefolders": inside a longer word
RingMod.cpp:3: changed "WF_PIN" to "RM_PIN": taken for the name's initials
```

The certain matches were replaced without a word:

```sh
cat ring-mod/RingMod.cpp
```

```text
#include "lib/wavefolder.h"
// Ring Mod, the best of all wavefolders
RingModWidget ring_mod(RM_PIN);
```

Go through the list, and mend by hand what needs it. Read [Limits](#limits) too, since it says what
the list can miss.

The copy mustn't exist yet, and it appears whole or not at all. Binary files are copied byte for
byte. `.git`, `.hg`, `.svn`, pipes, sockets and devices are listed and not copied.

The exit code is 0 if the copy was made, whatever is listed, 1 if it failed, 2 for a wrong command
line or decision, and 3 if the copy was made but the list couldn't be printed.

| Option | What it does |
|-|-|
| `--also wfold=rmod` | It replaces an abbreviation too, in every style, and can settle initials. |
| `--keep 'Wave Folder Pro'` | It leaves a name alone in every style, and off the list. |
| `--skip '*.o'` | It leaves behind each entry that fits the pattern, and all that's inside it. |
| `-n`, `--dry-run` | It prints the list, and copies nothing. |
| `--all` | It lists the certain and the kept matches too, and what's skipped. |
| `--sheet` | It prints a line to edit for each term and reason on the list, and copies nothing. |
| `--decide FILE` | It settles the matches as an edited sheet says. |

## Leaving things behind
Give `--skip` once for each pattern, and quote its stars so that the shell leaves them alone. This
makes a second copy, without the build's output:

```sh
mkdir wave-folder/build
touch wave-folder/build/firmware.hex wave-folder/WaveFolder.o
reclone wave-folder ring-mod-2 --from 'Wave Folder' --to 'Ring Mod' \
  --skip build --skip '*.o' > list.txt
LC_ALL=C ls -1 ring-mod-2
```

```text
RingMod.cpp
lib
```

## Settling the list
You can decide each match before you copy, instead of mending the copy. First save a *sheet* outside
the project:

```sh
reclone wave-folder ring-mod-3 --from 'Wave Folder' --to 'Ring Mod' --sheet > sheet.txt
cat sheet.txt
```

```text
leave "wavefolder": it names a shared part # 1, first at WaveFolder.cpp:1
leave "wavefolders": inside a longer word # 1, first at WaveFolder.cpp:2
change "WF_PIN": taken for the name's initials # 1, first at WaveFolder.cpp:3
```

Each line's verb is what would happen. Edit the verbs that you disagree with, and run the command
with `--decide` in place of `--sheet`. Nothing is then left on the list:

```sh
sed -i 's/^leave "wavefolders"/change "wavefolders"/' sheet.txt
reclone wave-folder ring-mod-3 --from 'Wave Folder' --to 'Ring Mod' --decide sheet.txt
grep best ring-mod-3/RingMod.cpp
```

```text
// Ring Mod, the best of all ringmods
```

## What's proved and what's only tested
`stet prove` proves what's under the next six headings for every input, except where it says
otherwise. The proofs follow a text from the search to its renaming and its lines on the list, and
the project's entries as far as the plan, which gives each its path in the copy. They don't rule out
a crash.

What comes before and after is only tested: finding the entries, reading and writing files, renaming
files and link targets, carrying out the plan, and wording and printing the list and the sheet.
`stet test --scripts` runs the tests, which include the examples above.

### Proved of finding the name
The file src/occurrences.stet says what counts as the name in a text.
- The search misses no place where the old name or an `--also` abbreviation is written in UTF-8,
  in any case, with nothing, a space, `-`, `_`, `__`, `%20`, `\ ` or `\_` between its words, even
  inside a longer word.
- Nor does it miss one whose whole words are parted by punctuation, escapes, references or tags,
  even straight after `\n`, `\r` or `\t`. Where that match ends is only tested. Listing it changes
  no byte.
- The one exception to both is a name that starts inside an earlier match that's chosen for
  replacing, even if that's then left for its path or as a number. Any other that's left hides none.
- Each match is replaced or marked for the list, unless `--keep` was given. Which matches `--keep`
  covers is only tested, and so is the choice between replacing a whole word and leaving it.
- Unless you decide it, a match is only replaced if both its ends are word boundaries, and if it's
  taken neither for encoded data nor for just a number. Which those are is only tested.
- These take for granted what a letter is, which letters differ only in case, where word boundaries
  are, and how the typed names are read and divided into words. Those are only tested. Case goes
  letter by letter, so `GROSSE` isn't found for Große.

### Proved of the list
- If the path that a match is in, or its being a number, changes what happens to it, the match is
  marked for the list. No match is lost that way.
- Each marked match in a text that you haven't settled gets a line, with the number of the line
  where it starts, and no line is taken off. For names and link targets, that's only tested.
- Each path that's found to be broken gets a line too, and changes no match. Finding those paths,
  and the order of the lines, are only tested.

### Proved of decisions
- A match that's kept, or that no decision covers, keeps its reason and stays unsettled. If it would
  have been replaced, it still is, by the same text. That a name given to `--keep` counts as kept
  isn't proved, and the known faults below have cases where it doesn't.
- A `leave` settles its match and adds no replacement. So does a `change` of what's replaced anyway.
  That an unedited sheet has only such lines is only tested.
- Anything more that's replaced lies inside a match that you said to `change`, and that wasn't found
  to name a shared part. Finding that out is only tested.
- These take for granted what a match's term is, which lines cover it, and which of them wins. Those
  are only tested. So is that a `change` is carried out, and that it spares a match that's left and
  shares letters with its own.

### Proved of skipping
- A path is skipped if and only if a pattern fits it or a folder above it, with `*` standing for any
  run of bytes but `/`. Reading a typed pattern, with its `./` and its last `/`, is only tested.
- A skipped entry has no path in the plan, makes nothing in the copy and changes no count. Its line
  on the list, and the links that go around it, are only tested.

### Proved of style
- A match is cut into pieces, each with the separator before it, as `wave_folder` is into `wave` and
  `_folder`. The rules below start from those pieces. The cutting is only tested, and it drops the
  old name's own punctuation, so `Attack/Decay` becomes `RingMod`.
- A replacement is the new name's words in order, each in the style of a piece of its own match. If
  the piece is plainly in small letters, in capitals or capitalized, so is the word.
- With as many words as pieces, each word gets its piece's separator. Otherwise no separator is made
  up, and if all the pieces were apart, so are the new words.
- These are only tested: capitalizing an acronym or a word with letters outside ASCII; the case that
  follows a number, a lone capital or an acronym in a match of mixed case; and the style of a match
  that's only replaced because you said to `change` it.

### Proved of the copy
- A text's matches are in order and inside it, and no two that are replaced overlap. Renaming it
  swaps those for their replacements, and changes no other byte.
- Unless the copy is refused, each entry that was found and isn't skipped has a path of its own in
  the plan. Some, such as `.git` and pipes, are then listed and not copied.
- What's renamed as text has none of the bytes that make a file binary, and no `%PDF-` with only
  white space before it. That every other file is taken for text is only tested.
- A dry run or a sheet writes no file, and a real run writes only by saving the copy.
- When a link is mended, the route that's worked out from one folder to another ends at that folder.
  Choosing the two folders is only tested, so it isn't proved that a link still works.

The runtime checks on every file operation that nothing is written but the copy.

### Only tested
The copy's text and the printed list are compared with a model, for drawn names in drawn styles,
whole, buried and parted. That nothing else is taken for the name is tested against small models.
Kept and longer names are tested with drawn punctuation. Drawn pictures are encoded in base64 and
ASCII85, and have to stay as they are. Which matches may be just numbers is compared with a model.
Initials, clipped names, and the name in binary files and other encodings are tested on examples.

Nothing is proved about which paths in a text reach a shared part, miss the copy or can't be
followed. That's tested on examples, on drawn ways of writing a path, by having a shell run a copied
script and expand random wildcards, and by having the kernel follow random paths from the project
and from the copy. Folders that can't be read are tested on a simulated disk.

Decisions are compared with models, for drawn places and for drawn names in drawn styles. That an
unedited sheet gives the same copy and leaves no match on the list is tested on drawn texts. That no
decision renames a shared part is tested on drawn ways of writing a path, and that none breaks a
link by having the kernel follow random tangles of them. A script makes 20,000 decisions at once.

What's copied and listed under `--skip` is compared with a model, for drawn patterns. The kernel
follows random links and paths with parts of the project skipped. Skipped entries that can't be read
are tested on a simulated disk.

That a dry run lists and refuses what the real run does is tested on drawn texts, and on names at
the kernel's limits.

That binary files come out the same is tested up to 50 MB. Links are tested by having the kernel
follow random tangles of them, some through `.git`. That the copy is whole or absent is tested with
simulated kills, power cuts, failing disks and two runs at once. A script cuts a binary file short
as it's read.

## Fine points
NOTES.md has the rules that must always hold, and some that are finer still.

### Names
The old name may have any punctuation. The new one may have only spaces, `-`, `_` and `.` between
its words. If a file's new name would be too long, nothing is copied, and a dry run says so too.

A match is certain if its words have nothing, a space, a hyphen, `_`, `__`, `%20`, `\ ` or `\_`
between them. With a dot, it's replaced and listed.

An old name of two or more words is left and listed where they're *parted* by other characters that
are neither letters nor digits, by `\n`, `\r` or `\t`, by references such as `&nbsp;`, or by tags,
as in `Wave<br>Folder`. It has to begin at a word boundary or straight after one of those three
escapes, and end at a word boundary. Any other word between its words means no match. So
`microwave, folder` and `wave and folder` aren't listed.

### Patterns for `--skip`
- Patterns are compared with the project's names, before any renaming. Case counts.
- `*` stands for any run of characters but `/`, even an empty one or one that begins with a dot.
  Every other character stands for itself.
- One `/` at the end is ignored. A pattern with no other is compared with each entry's own name, at
  any depth. Any other, such as `doc/*.pdf` or `./out`, is compared with the whole path from the
  project's top.
- A pattern that's empty or begins with `/` is refused. One that fits nothing is fine.

The matches in what's skipped aren't listed, counted or on the sheet, and no decision fits them. A
skipped name can't collide with another, or be too long. A folder that loses all its entries is
copied empty. With `--all`, a skipped entry is listed by its path in the project, as in
`build: not copied: given to --skip`, but isn't among those to check.

A link that leads to something skipped is copied and listed. One that only passes through it, or
through `.git`, `.hg` or `.svn`, is mended. A path such as `../build/a.o` in a text is listed.

### Decisions
A line of the sheet has a verb, a term and a reason. A term is the match with the ASCII letters,
digits and `_` around it, up to 24 on each side. With `--all`, the sheet has the certain matches
too, but no kept one. A comment begins with `#`, at a line's start or after the reason.

A line settles every match with exactly its term and reason, in text, names and link targets, and
takes it off the list and the sheet. With `--all` it's listed `as decided`.
- `leave` keeps the old spelling, even of a certain match.
- `change` replaces the name in its own style, even inside a longer word. A parted name changes word
  for word, so `WAVE<br>FOLDER` becomes `RING<br>MOD`.
- A line may begin with a place in the project: `doc: `, `doc/a.md: ` or `doc/a.md:7: `. It then
  covers only the text there, and no name or link target. The narrowest place wins.

Links follow the names that you decide, and paths are checked against the copy as decided. A changed
match in a path to a shared part is still left, and is listed as `it names a shared part`, which a
`leave` settles. A match also stays on the list if it shares letters with another that changing it
would alter. No decision touches a kept match. A line that fits no match is listed last.

Some lines are refused, with their place in the file, and then nothing is listed or copied:
- A line of any other form, or with an unknown reason, is refused.
- So is the later of two opposite verbs for one place, term and reason.
- So is `change` for a shared part, for `it may be short for the name`, or for a parted name whose
  new name has a different number of words.

### Paths in a text
Nothing but the name changes in a text, so the list tells you which paths to mend.

A path that leads to a shared part keeps its name, and is listed. So does one into a folder that
can't be read. A match in a path that can't be followed, such as `$PARTS/wavefolder.h`,
`../shared/*/wavefolder.h` or a URL, is renamed and listed.

So is a match that comes after `*`, `?`, `[12]` or a variable in brackets, or in or after a list in
braces, if the path leads to a shared folder by any way, even through a link. Examples are
`../shared/*_wavefolder.h`, `lib/${MCU}_wavefolder.ld` and `../shared/{util,wavefolder}.h`.

Such a path to the project's own files isn't listed, since they're renamed too, unless a folder in
it has `*` or a variable. Nor is a name with no folder, such as `${MCU}_wavefolder.ld`. The whole
name of a file that only a linked shared folder has is left and listed as a shared part wherever it
is, so `lib/v?/wavefolder.h` then still works.

Each path that begins with `../`, `/` or `~/`, after any flag or variable, is checked whether or not
it has the old name. It's passed over unless it leads to something, or into a folder that exists.
It's listed if from the copy it won't reach the same shared part, or the copy's version of your own
file, as in `build.sh:1: left "../old/build": this path won't reach the right place from the copy`.

A path may have `\` or `\\` for its slashes. It may have spaces if it fills a pair of double or
single quotes on one line, if a name is quoted as in `../'Shared Parts'/x`, or if each is written as
`\ ` or `%20`. Any other space ends a path, unless it's within the old name itself. A path to a
shared part that exists may have `&`, `(` and `)` with no quotes, as `../shared/R&D/wavefolder.h`
has.

### Pictures, boards and samples
**Encoded data.** A match of up to five bytes is left, and listed as `inside what looks like
base64`, if it's in base64 or ASCII85.
- Base64 is a run of 60 or more letters, digits, `+` and `/` that has both small letters and
  capitals, or a shorter run on the line after it. URL-safe base64 has `-` and `_` in place of `+`
  and `/`. A run never mixes the two pairs.
- ASCII85 is a run of 60 or more of the characters `!` to `u` and `z` that ends at `~>`. It may
  continue over line breaks and indentation.

**Numbers.** In a text, a match with no letter is left, and listed as `it may be just a number`,
unless one `_`, `-`, `.` or `/` joins it to two or more letters, as in `TR-808` and `808.wav`. So
`The 808 kick` and `808.h` are left for you to decide, and either verb settles them. File names and
link targets are renamed all the same.

**Binary files.** A file is copied byte for byte if it has a control character that text doesn't use
(the bytes 0 to 6, 14 to 25, 28 to 31 and 127), or has `%PDF-` with only white space before it. It's
listed if it has the full old name in it. Any other file is edited as text.

## Limits
The examples here copy Wave Folder to Ring Mod, unless they say otherwise. The list doesn't warn of
these cases, except where noted. `--all` shows every replacement, and a `leave` stops a wrong one.

### Known faults
These are faults of the program that haven't been mended.

**A decision can change a kept name, and `--keep` can keep too much or too little.**
- With a folder `wave-folder-pro` beside the project, a `change` for `Wave Folder Pro` also changes
  `Wave Folder Pro Max`, though you gave that to `--keep`. Without the decision, it's left but
  listed. Begin the decision with a place that doesn't have the kept name.
- `--keep 'Wave Folder+'` keeps every match, so nothing is renamed, and so does `Wave Folder²`. Use
  a `leave` for each place instead.
- `--keep 'Wave Folder Pro'` also keeps KiCad's file `wave-folder.pro`. Rename that by hand.
- `--keep 'Folder Tools'` doesn't stop `Wave Folder Tools` from becoming `Ring Mod Tools`, since it
  begins inside the old name. Keep the whole name, `Wave Folder Tools`.
- `--keep 'Wave Folder Pro'` doesn't cover `Wave Folder Pros` or `WaveFolderPro2`. Keep those too.
- A kept name is listed all the same in a link to a shared part, such as
  `x.h -> ../wave-folder-pro/x.h`, or if it's also the new name. It's still left as it was.

**Punctuation or a version in the old name can spoil the style.**
- From Pam's Workout to Dual Ring Mod, `pams_workout` becomes `dualring_mod`, and from Attack/Decay,
  that text becomes `RingMod`. Type the old name without the punctuation, as `Pams Workout`, and
  mend by hand the places that have it.
- From Wave Folder v2, that text becomes `Ring mod`, and `WaveFolderV2` becomes `RingMOD`. Leave the
  version out of `--from`, which gives `Ring Mod v2`, and then take it out of the copy by hand.

**The project's own file can be taken for a shared part.** If a linked shared folder has
`wavefolder.cpp.o`, the project's `WaveFolder.cpp` keeps its name. It's listed, but `change` is
refused for it. Rename it by hand, or move the shared file away while you copy.

**The top folder's mode 744 becomes 755,** which lets in people whom the project kept out. Likewise
740 becomes 750, and 711 becomes 700. Run `chmod --reference=wave-folder ring-mod` afterward.

**A link to `/dev/stdout` can be redirected.** If you save the list to a file inside the project,
the copy's link points at the copy's version of that file. Save the list outside the project.

**A long name nearby makes a run slow.** If a linked shared folder has a paper with `Wavefolder` in
its 130-byte name, each match takes about 270 times as long. A folder beside the project with a long
name such as `wave-folder-backup-…` does likewise. Move it away, or into a hidden folder.

### Paths that are out of reach
Check these yourself, since the name in them may be changed, or they may stop working.
- A path isn't followed if it's joined from several strings, as in
  `join("..", "shared", "wavefolder.h")`, or if it starts from another folder, as in
  `cd build; cc ../../shared/wavefolder.h`.
- An unquoted path is cut at a space or other punctuation, as in `../Shared Parts/wavefolder.h` and
  `../shared/a,b/wavefolder.h`. Put it in quotes.
- A variable is taken for the project if that leads to something. So `$PARTS/wavefolder.h` is
  renamed if the project has a `wavefolder.h` at its top, even after `PARTS=../shared`.
- A bare `#include "wavefolder.h"` is renamed if only `-I../shared` leads to the shared file. A link
  to that folder saves it, unless the project has a file of that name, even a skipped one.
- A bare name from a linked shared folder is only recognized with its extension. So
  `#include <wavefolder/dsp.h>`, `import wave_folder` and the command in `PATH=lib/bin wave-folder`
  are renamed.
- A path isn't tried from the top of an inner project. With a link `fw/lib`, the `lib/wavefolder.h`
  in `fw/src/a.c` is renamed if the project has a `fw/src/wavefolder.h` too.
- A path that begins with a plain name isn't checked against the copy. That includes
  `src/../../shared`, and `lib/util.h` or `./build/a.o` if you skip their folder. It also includes
  `src/wavefolder.h`, if you decide one way for it and another for the file's name.
- A path that can't be followed comes off the list if you decide to `change` a match in it that
  would have been left.

### Names that are missed or misspelled
- Other wordings of the old name stay, such as `SampleAndHold` and `S&H` for Sample & Hold, or
  `GROSSE_TROMMEL` for Große Trommel. Give each to `--also`.
- A name stays if its own letters are escaped, as in `%C3%89cho`, or if another kind of escape parts
  it, as in `Wave\u00a0Folder`, `WAVE\PFOLDER`, `Wave{space}Folder` and `wave%2Dfolder`. So does one
  in Intel HEX, in a gzip file or in an old encoding other than Latin-1. Search for those yourself.
- The new name takes the old one's style, and not the one that you typed. So `Wave Folder` becomes
  `Ring Mod 1 5` for Ring Mod 1.5, `U Scale` for uScale, `Midi2cv` for MIDI2CV, and `Μ Clouds`, with
  a Greek capital, for µClouds. Replace that spelling in the copy afterward.
- If you name the project by a link, the folders beside the link don't count as beside the project.
  So `Wave Folder Pro` is renamed though `wave-folder-pro` is there. Give it to `--keep`.

### Data that's told from the name by a guess
- A match in encoded data is replaced if it's longer than five bytes, or is in a shorter run or
  another encoding. A short name that's real is left and listed if it's in what looks like base64,
  as in a file name of 60 letters and underscores.
- A number that's joined to a word is replaced, as in `width-808` or `808/sec`. A name with a letter
  is never taken for a number, so from A-110 to A-111, an SVG arc's `a 110,110` becomes `a 111,110`,
  and a UUID's `-a110-` changes too.
- A raw sample with no control character is edited as text, and so is a PDF with something else
  before its header. Skip it, and copy it by hand.
- One stray control character makes a source file binary, so nothing in it is replaced. It isn't
  listed if it only has an `--also` abbreviation.
