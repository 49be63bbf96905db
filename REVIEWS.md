# Reviews
Since these were written, bugs 1 and 6 of the first review and bugs 1 and 2 of the second have been
fixed, and a name with no letter is no longer replaced where it may be just a number. The other
findings still stand.

## 2027-01-08, after `--skip`
Tried with the built program: ways of writing a path to a shared part; names with punctuation,
numbers and accents; `--keep` beside longer names and links; `--skip` with links and paths; link
loops; names that aren't UTF-8; a tree deeper than 4,096 bytes; two runs at once; a sheet piped into
`--decide`; and texts of up to 40 MB. About 5,000 random projects were each run for real, dry, with
an unedited sheet and with an edited one. None panicked, and rules 12 and 13 held. No bug was found
in `--skip`. Unreadable folders and interrupted runs weren't tried.

Unless it says otherwise, each case has the folders `wave-folder` and `shared` side by side, and
runs `reclone wave-folder ring-mod --from 'Wave Folder' --to 'Ring Mod'`.

### Bugs, worst first
1. **A path to a shared part is broken, unlisted, if a wildcard or a variable comes before the match
   in the same name.** `shared` has `wavefolder.h`, `util.h`, `old_wavefolder.h`,
   `stm_wavefolder.ld` and `v1/wavefolder.h`, and a script in the project has these lines:

       cp ../shared/*_wavefolder.h .
       ld ../shared/${MCU}_wavefolder.ld
       ld ../shared/$(MCU)_wavefolder.ld
       cp ../shared/{util,wavefolder}.h .

   Each should be listed. README.md says that a match in a path that can't be followed is renamed
   and listed, and rule 10 that I'm told of a path that stops working. Each gets `ringmod`, so it
   leads to nothing, and none is listed. The same goes for `../shared/v?/wavefolder.h` and
   `../shared/v[12]/wavefolder.h`, and for an unquoted `../shared/R&D/wavefolder.h` or
   `../shared/panel(wavefolder).svg` that exists. README.md has none of these as out of reach.

2. **A decision changes a kept name, if a folder beside the project has a shorter one.** Add a
   folder `wave-folder-pro` beside the project. A text has `Wave Folder Pro Max`. Give
   `--keep 'Wave Folder Pro Max'`, and decide
   `change "Wave Folder Pro": a longer name, which a folder beside the project has`. The kept name
   should stay, by rule 14. It becomes `Ring Mod Pro Max`, with 0 to check.

3. **Punctuation in the old name runs the new name's words together.** A text has `Pam's Workout`
   and `pams_workout`. With `--from "Pam's Workout" --to 'Dual Ring Mod'` they should become
   `Dual Ring Mod` and `dual_ring_mod`, by rule 5, since they're words with a space or `_` between.
   They become `Dualring Mod` and `dualring_mod`, in file names too, with 0 to check.

4. **One long name nearby makes every match about 270 times slower.** The project has a link
   `lib -> ../shared`, and an 8 MB netlist with 100,000 lines such as
   `(net 7 "/Wave Folder/OUT_7") (pin 1) (type passive) (at 12.5 30.2)`. A dry run takes 0.2 s. Put
   an empty file in `shared` named `Esqueda, Pontynen, Parker, Bilbao - Virtual Analog Models of the
   Lockhart and Serge Wavefolder Circuits (Applied Sciences, 2017).pdf`. It should take about as
   long, and takes 58 s for the same answer. A folder beside the project with an 86-byte name that
   begins `wave-folder-backup-` took a like text from 0.15 s to 30 s.

5. **`--keep` is ignored if the kept name begins inside the old one.** A text has
   `Wave Folder Tools`. With `--keep 'Folder Tools'`, README.md says that `Folder Tools` is left
   alone. It becomes `Ring Mod Tools`, with 0 to check.

6. **A link that passes through `.git` dangles in the copy, unlisted.** The project has `s.sh`, and
   the links `.git/hooks/pre -> ../../s.sh` and `h -> .git/hooks/pre`. By rule 6, `h` should reach
   the copy's `s.sh`, as it does with `--skip .git`. It keeps its target, and only `.git` is listed.

7. **A kept name is listed all the same.** README.md says that it stays off the list. With
   `--keep 'Wave Folder Pro'`, a link `x.h -> ../wave-folder-pro/x.h` is listed as `it names a
   shared part`, though that path in a text isn't. With `--to 'Wave Folder Pro'` as well, the name
   in a text is listed as `it's the new name already`. Without its decision, bug 2's is listed too.

### For the owner to decide
These follow README.md or NOTES.md, but could hurt. Each was seen, and none is listed.
- **Should `$PARTS/wavefolder.h` always be listed?** It's README.md's own example of a listed path.
  But if the project has a `wavefolder.h` at its top, the variable is taken for the project, even
  after `PARTS=../shared`.
- **Should a bare `#include "wavefolder.h"` be listed when it may be the shared one?** It's renamed
  if only `-I../shared` leads there, with no link. It's renamed with a link too, if a skipped
  `build` holds a file of that name.
- **Should a path to something skipped always be listed?** With `--skip lib --skip build`,
  `lib/util.h` and `./build/a.o` in a text stop working.
- **Should other paths to shared parts be listed?** The name is changed in an unquoted
  `../Shared Parts/wavefolder.h`, in `join("..", "shared", "wavefolder.h")`, and in
  `cd build; cc ../../shared/wavefolder.h`.
- **Should a kept name take in a file's extension?** With `--keep 'Wave Folder Pro'`, KiCad's
  `wave-folder.pro` keeps its name, while `wave-folder.sch` becomes `ring-mod.sch`.
- **Should the new name be written as it was typed, where the old one was?** `Wave Folder` becomes
  `Ring Mod 1 5` for `Ring Mod 1.5`, `U Scale` for `uScale`, `Midi2cv` for `MIDI2CV`, and
  `Μ Clouds`, with a Greek capital, for `µClouds`. With `--from Attack/Decay`, that text becomes
  `RingMod`.
- **Should more forms of the old name be listed?** `SampleAndHold` and `S&H` stay for Sample & Hold,
  and `GROSSE_TROMMEL` for Große Trommel. So does the name in Intel HEX firmware or a gzip file, and
  an `--also` abbreviation in a source file that one control character makes binary.

## 2027-01-08, a second look
The code hasn't changed, so the bugs above still stand. Tried with the built program: data that
looks like text; names that are numbers or end in a version; shared files named like the project's
own; one project inside another, and one reached through a link; modes, sparse files and links to
devices; and megabyte lines with 20,000 matches. These gave no bug: five signals and `nohup` during
a run; a file removed, or swapped for a pipe, link or folder, during one; shared folders that come
and go; low limits on file size and open files; and 2,500 random pairs of names with odd Unicode and
punctuation, with unedited and edited sheets. Unreadable folders still weren't tried, since the
review ran as root. The folders and the command are as above, unless a case says otherwise.

### Bugs, worst first
1. **A picture that's encoded in a text is corrupted, unlisted.** Make `panel.eps` in Python:

       random.seed(1); data = random.randbytes(1000000)
       head = b'%!PS-Adobe-3.0 EPSF-3.0\ncurrentfile /ASCII85Decode filter\n'
       open('panel.eps', 'wb').write(head + base64.a85encode(data, wrapcol=72) + b'~>\n')

   With `--from VCO --to LFO`, the picture should stay as it is, as it does in plain base64. Those
   letters aren't the name, and by rule 3 only the name changes. `VCoK` on line 1084 becomes `LfoK`,
   and `XGVco_Y` on line 3476 becomes `XGLfo_Y`. Neither is listed. The same data in a JSON string,
   by `base64.urlsafe_b64encode`, also gets two unlisted changes. For Wave Folder, the EPS is
   changed in 129 places, which are listed.

2. **Some binary files are edited.** SPEC.md says that they're copied byte for byte. These two pass
   NOTES.md's test for text, but no maker would call them text.
   - A second of raw 8-bit noise at half volume, made after `random.seed(1)` by
     `bytes(random.randint(64, 192) for _ in range(44100))`. Two samples read `Wf`, and become `Rm`.
     With `--to Plaits`, the file grows to 44,104 bytes. It's listed as a change of initials.
   - A PDF with a line break before its header, as in `printf '\n%%PDF-1.4\n(Wave Folder)\n'`. It
     gets `(Ring Mod)`, with 0 to check, which moves every offset after it.

3. **`--keep 'Wave Folder+'` keeps every match, so nothing is renamed.** A text has
   `Wave Folder and Wave Folder+ wave_folder`. It should become
   `Ring Mod and Wave Folder+ ring_mod`, since only the other product was to be kept, or else the
   command should be refused. The copy is made unchanged, with exit code 0 and
   `0 replacements, 0 to check`. The same goes for `Wave Folder²`.

4. **The project's own file is taken for a shared part, and no decision can rename it.** The project
   has `WaveFolder.cpp`, `WaveFolder.h` and a link `lib -> ../shared`, and `shared` has
   `wavefolder.cpp.o`. Both files should be renamed, since a shared part is outside the project.
   The copy has `RingMod.h` and `WaveFolder.cpp`. That's listed as `it names a shared part`, as is
   `./WaveFolder.cpp` in a text, and `change` for it is refused. A shared `wave_folder_panel.svg`
   does the same to the project's `WaveFolderPanel.svg`.

5. **The copy can let in people whom the project kept out.** Give the project's folder mode 744, so
   that nobody else can open a file in it, and use umask 022. NOTES.md says that modes are kept, so
   the copy should have 744. It has 755. Likewise 740 becomes 750, and 711 becomes 700.

6. **A link to `/dev/stdout` is pointed at the file where the list is saved.** The project has
   `log -> /dev/stdout`. From inside it, run `reclone . ../ring-mod … > list.txt`. The link should
   keep its target, by rule 6. It becomes an absolute link to the copy's `list.txt`, unlisted.

### For the owner to decide
These follow README.md or NOTES.md, but could hurt. Each was seen, and none is listed.
- **Should a name with a number be certain where it's just data?** With `--from 808 --to 909`, a
  board's `(at 12.808 30.2)` becomes `(at 12.909 30.2)`. With `--from A-110 --to A-111`, an SVG arc
  `a 110,110` becomes `a 111,110`, and a UUID's `-a110-` changes too.
- **Should a version at the old name's end set the new words' style?** With
  `--from 'Wave Folder v2'`, that text becomes `Ring mod`, `WaveFolderV2` becomes `RingMOD`, and
  `WaveFolder_v2` becomes `Ring_mod`. From Wave Folder 2 to Dual Ring Mod, `wave_folder2` becomes
  `dual_ringmod`.
- **Should more names in a linked shared folder be listed?** With `lib -> ../shared`, the name is
  changed in `#include <wavefolder/dsp.h>`, `import wave_folder` and `PATH=lib/bin wave-folder`,
  though only `shared` has `wavefolder/dsp.h`, `wave_folder.py` and `bin/wave-folder`.
- **Should a path be tried from the top of an inner project?** With `fw/lib -> ../../shared`, the
  `lib/wavefolder.h` in `fw/src/a.c` is renamed if the project has a `fw/src/wavefolder.h` too.
- **Should the folders beside a link to the project count as beside it?** If `wave-folder` is a link
  to `store/wave-folder`, and `wave-folder-pro` is next to the link, `Wave Folder Pro` is renamed.
- **Should a kept name cover its plural, or a number after it?** With `--keep 'Wave Folder Pro'`,
  `Wave Folder Pros` becomes `Ring Mod Pros`, and `WaveFolderPro2` becomes `RingModPro2`.
- **Should more escapes part a name?** The old name stays in JSON's `Wave\u00a0Folder`, DXF's
  `WAVE\PFOLDER`, KiCad's `Wave{space}Folder` and a URL's `wave%2Dfolder`.
