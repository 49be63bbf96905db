# Reviews

## 2027-01-08, after `--skip`
Tried with the built program: ways of writing a path to a shared part; names with punctuation,
numbers and accents; `--keep` beside longer names and links; `--skip` with links and paths; link
loops; names that aren't UTF-8; a tree deeper than 4,096 bytes; two runs at once; a sheet piped into
`--decide`; and texts of up to 40 MB. About 5,000 random projects were each run for real, dry, with
an unedited sheet and with an edited one. None panicked, and rules 12 and 13 held. No bug was found
in `--skip`. Unreadable folders and interrupted runs weren't tried.

Unless it says otherwise, each case has the folders `wave-folder` and `shared` side by side, and
runs `reclone wave-folder ring-mod --from 'Wave Folder' --to 'Ring Mod'`.

### Bugs, worst first
1. **A path to a shared part is broken, unlisted, if a wildcard or a variable comes before the match
   in the same name.** `shared` has `wavefolder.h`, `util.h`, `old_wavefolder.h`,
   `stm_wavefolder.ld` and `v1/wavefolder.h`, and a script in the project has these lines:

       cp ../shared/*_wavefolder.h .
       ld ../shared/${MCU}_wavefolder.ld
       ld ../shared/$(MCU)_wavefolder.ld
       cp ../shared/{util,wavefolder}.h .

   Each should be listed. README.md says that a match in a path that can't be followed is renamed
   and listed, and rule 10 that I'm told of a path that stops working. Each gets `ringmod`, so it
   leads to nothing, and none is listed. The same goes for `../shared/v?/wavefolder.h` and
   `../shared/v[12]/wavefolder.h`, and for an unquoted `../shared/R&D/wavefolder.h` or
   `../shared/panel(wavefolder).svg` that exists. README.md has none of these as out of reach.

2. **A decision changes a kept name, if a folder beside the project has a shorter one.** Add a
   folder `wave-folder-pro` beside the project. A text has `Wave Folder Pro Max`. Give
   `--keep 'Wave Folder Pro Max'`, and decide
   `change "Wave Folder Pro": a longer name, which a folder beside the project has`. The kept name
   should stay, by rule 14. It becomes `Ring Mod Pro Max`, with 0 to check.

3. **Punctuation in the old name runs the new name's words together.** A text has `Pam's Workout`
   and `pams_workout`. With `--from "Pam's Workout" --to 'Dual Ring Mod'` they should become
   `Dual Ring Mod` and `dual_ring_mod`, by rule 5, since they're words with a space or `_` between.
   They become `Dualring Mod` and `dualring_mod`, in file names too, with 0 to check.

4. **One long name nearby makes every match about 270 times slower.** The project has a link
   `lib -> ../shared`, and an 8 MB netlist with 100,000 lines such as
   `(net 7 "/Wave Folder/OUT_7") (pin 1) (type passive) (at 12.5 30.2)`. A dry run takes 0.2 s. Put
   an empty file in `shared` named `Esqueda, Pontynen, Parker, Bilbao - Virtual Analog Models of the
   Lockhart and Serge Wavefolder Circuits (Applied Sciences, 2017).pdf`. It should take about as
   long, and takes 58 s for the same answer. A folder beside the project with an 86-byte name that
   begins `wave-folder-backup-` took a like text from 0.15 s to 30 s.

5. **`--keep` is ignored if the kept name begins inside the old one.** A text has
   `Wave Folder Tools`. With `--keep 'Folder Tools'`, README.md says that `Folder Tools` is left
   alone. It becomes `Ring Mod Tools`, with 0 to check.

6. **A link that passes through `.git` dangles in the copy, unlisted.** The project has `s.sh`, and
   the links `.git/hooks/pre -> ../../s.sh` and `h -> .git/hooks/pre`. By rule 6, `h` should reach
   the copy's `s.sh`, as it does with `--skip .git`. It keeps its target, and only `.git` is listed.

7. **A kept name is listed all the same.** README.md says that it stays off the list. With
   `--keep 'Wave Folder Pro'`, a link `x.h -> ../wave-folder-pro/x.h` is listed as `it names a
   shared part`, though that path in a text isn't. With `--to 'Wave Folder Pro'` as well, the name
   in a text is listed as `it's the new name already`. Without its decision, bug 2's is listed too.

### For the owner to decide
These follow README.md or NOTES.md, but could hurt. Each was seen, and none is listed.
- **Should `$PARTS/wavefolder.h` always be listed?** It's README.md's own example of a listed path.
  But if the project has a `wavefolder.h` at its top, the variable is taken for the project, even
  after `PARTS=../shared`.
- **Should a bare `#include "wavefolder.h"` be listed when it may be the shared one?** It's renamed
  if only `-I../shared` leads there, with no link. It's renamed with a link too, if a skipped
  `build` holds a file of that name.
- **Should a path to something skipped always be listed?** With `--skip lib --skip build`,
  `lib/util.h` and `./build/a.o` in a text stop working.
- **Should other paths to shared parts be listed?** The name is changed in an unquoted
  `../Shared Parts/wavefolder.h`, in `join("..", "shared", "wavefolder.h")`, and in
  `cd build; cc ../../shared/wavefolder.h`.
- **Should a kept name take in a file's extension?** With `--keep 'Wave Folder Pro'`, KiCad's
  `wave-folder.pro` keeps its name, while `wave-folder.sch` becomes `ring-mod.sch`.
- **Should the new name be written as it was typed, where the old one was?** `Wave Folder` becomes
  `Ring Mod 1 5` for `Ring Mod 1.5`, `U Scale` for `uScale`, `Midi2cv` for `MIDI2CV`, and
  `Μ Clouds`, with a Greek capital, for `µClouds`. With `--from Attack/Decay`, that text becomes
  `RingMod`.
- **Should more forms of the old name be listed?** `SampleAndHold` and `S&H` stay for Sample & Hold,
  and `GROSSE_TROMMEL` for Große Trommel. So does the name in Intel HEX firmware or a gzip file, and
  an `--also` abbreviation in a source file that one control character makes binary.
