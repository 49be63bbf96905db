# Notes

## Rules that must always hold
README.md's known faults break some of these. They're faults of the program, and the rules stand.

1. My old module, my shared parts and anything else that I already have are never changed.
2. I get the whole copy or none of it, and no file is lost because two get the same name.
3. Only the name changes. Every other byte of text stays, and what README.md calls binary stays byte
   for byte.
4. A match is left alone, and I'm told about it until I decide it, if it's buried inside a longer
   word, is in what README.md calls encoded data, or is in a text and may be just a number.
5. Each replacement has the capitalization and separators of the text that it replaces.
6. Links to shared parts still reach them, and links to the module's own files reach the copy's,
   even if they pass through something that's skipped, or through `.git`, `.hg` or `.svn`. A link to
   something skipped is copied with its target renamed, and listed.
7. A path in my text that reached a shared part keeps that part's name in the copy, if it's written
   in one of the ways that README.md and the lines below give. I'm told, until I settle that.
8. Where the whole old name stays in the copy's text, with only punctuation, escapes or markup
   between its words, it's on the list, unless I asked to keep it or decided to leave it.
9. If a path in my text, written in a way that README.md gives, worked in the project and won't in
   the copy, I'm told.
10. Listing a match by rule 8, or a path, changes no byte and hides no other match.
11. A dry run lists what the real run would, and refuses the names that it would.
12. An unedited sheet gives the same copy as no sheet, and leaves no match on the list.
13. A decision changes only the matches that it names, and never a kept one. It breaks no link, and
    renames no shared part in a path.
14. Nothing that fits a `--skip` pattern is copied, and no other entry is lost by it.

## Other rules
Matching
- Words end at anything but a letter or a digit, at `%20`, and at a capital that starts a word. A
  digit continues a word, so `WaveFolder2` is left and listed, as are `libwavefolder` and
  `-DWAVE_FOLDER`.
- `\n`, `\r` and `\t` don't end a word, so `\twavefolder` is left and listed as buried.
- `%20` may be among what parts a name. A parted name is listed once, at the line where it starts.
  So is a parted `--also` abbreviation of several words.
- In a parted name, `<` and `&` may also be mere punctuation, so `Wave<Folder>` is listed. A byte
  that isn't UTF-8 is punctuation there if it's below 0xC0. A match inside one of its tags is judged
  by itself.
- `--keep` takes a parted name off the list. The list shows only the ends of one over 160 bytes.
- A name given as one word is also found with a separator in it. That's replaced and listed if
  three letters are on each side or a number starts or ends there, and otherwise left and listed.
- Initials are replaced if they're in capitals or part of an identifier, and listed either way.
  Those that could be a hex number need an underscore beside them. Inside a longer word they're no
  match, and aren't listed, unless only a `-D` keeps them from being replaced, as in `-DWF_REV`.
- A word of four letters or more that is the name with vowels or endings dropped is left and listed,
  until the maker says what it becomes.
- Every name is found whether or not its accents are stored apart from their letters.
- Encoded data is looked for in names and link targets as in text. Only `\r` or `\n` may begin the
  white space in a run of ASCII85, and that white space doesn't count toward its 60 characters.
- The two letters that make a number a name may be of any script, and an accent isn't one of them.
  A number that's left for another reason, such as naming a shared part, keeps that reason.

Style
- If the names have different numbers of words, the first new word follows the first old one, and
  the rest follow the last. One word shows no separator, so `Plaits` becomes `RingMod`.
- A word typed in capitals in a name that isn't, as in `Dual VCO`, is an acronym. It stays in
  capitals where another word would be capitalized.

Longer names and shared parts
- A name that is the old one with more words is left and listed if it's the new name, a folder or
  link beside the project, or, less its extension, something in a linked shared folder that the
  project has no file of its own for. Hidden folders and those above the project aren't searched.
- Such a name, or a kept one, may have the usual separators, a dot, or the punctuation that it was
  given with. If a line break, other punctuation or a short run of markup comes before or after the
  old name in it, the match is renamed and listed.
- Any other compound is renamed, be it `WaveFolderWidget` or `WaveFolderPro`, unless it's kept.
- A path in a text is tried from the file's folder and then from the project's top.
- A path is read in the widest way that leads to something: as all that's in its quotes, then with
  its backslashes, `%` escapes and `&amp;`, and then as far as the nearest space or punctuation.
  Last, its name is cut at punctuation after the match, as in `wavefolder.h#top`.
- An unquoted path is also read past `&`, `(` and `)`, but that only counts if it leads to a shared
  part or into a folder that can't be searched. `&&` and a variable's bracket always end it.
- A path may begin with `-I`, `-L` or an option's `=`, and with a variable, which stands for those
  same folders. It's written with `$`, or as `@HERE@` or `%HERE%`, and `$(HERE)` may end in its own
  slash. `~` and `$HOME` are tried as the home folder. Any other flag, or a mark such as `@` or
  `//`, may come before `..` or a name that the project has, and a flag before `/` too.
- A quote beside a slash may be in the middle of a path, as in `"$HERE"/../'Shared Parts'/x`.
- A folder that can't be searched only keeps a match if the path leads nowhere else. A linked shared
  folder that can't be read is listed, as is the folder around the project.
- A path that comes into the project from outside, as `/work/m12/wavefolder.c` does, is renamed.
  It's listed if it then won't lead to the copy, as far as its folder exists.
- Where a path leads nowhere in those ways, `\` and `\\` are also read as `/`.
- Where a path leads to nothing, and before the match it has `://` or a folder with a variable or
  `*` in it, the match is renamed and listed, unless it's listed for another reason. In quotes,
  only the folders before the first space count, and those after the last. A variable that comes
  after a plain folder never stands for the project's.
- A path with a wildcard before its match is listed as one that can't be followed if the folder
  before the wildcard is shared or can't be searched, or if it fits an entry of a shared folder.
  It's also listed if it begins with a variable and fits nothing of the project's. A match that's
  left, or is uncertain by its spelling, keeps its own reason.
- To fit entries, every wildcard is taken as `*`, and so is what follows the match. With a space
  that isn't escaped, as in `"../shared/*.c wavefolder.c"`, the path only counts if it fits.
- A path that begins with `./../` is checked as one that begins with `../` is.
- A checked path is listed if it leads to or through something that isn't copied, such as `.git`.
- A broken path isn't listed if one of its matches is still uncertain and listed as changed. A match
  that's certain doesn't keep its path off the list, even with `--all`.
- A checked path is read in the way that the disk bears out the furthest. With a variable or `*` in
  a later name, or a folder that can't be searched, it's judged by the folders before that.
- The slash after a variable isn't shown, so `$HOME/old` is listed as `old`.
- A path into `/proc`, `/dev/fd` or a standard stream isn't checked, and `</name>` is no path.
- An absolute link stays absolute. A link that leads nowhere is copied and listed.

Decisions
- A line's reason is the first one after a `": ` that ends the line or comes before a `#`. If a term
  itself has such a part, the sheet puts a backslash before that colon.
- Space around a line, CR LF and a byte-order mark are ignored.
- A place has the project's names, and may be written `./doc` or `doc/`. `.` is all of the project's
  text. A place that the project doesn't have fits no match.
- A line fits a match even where a narrower line wins, or where the match can't be changed. The
  sheet doesn't show the lines that fit none, but the count of those to check has them.
- `given to --keep` is a reason that fits no match. `as decided` is an unknown one, as is the
  wording of a line that isn't a match.
- `change` for a longer name, or for the new name, replaces just the old name in it.
- A changed match in a path into a folder that can't be read is left and listed for that reason.
  Either verb settles it.
- Any match whose words may only meet by chance counts as a parted name. A parted `--also`
  abbreviation has to have as many words as what it becomes.
- Matches that share letters are both changed if they agree on those letters, or if one is wholly
  inside the other's change. Otherwise, as in `atom tom tom` for Tom Tom, a `change` spares the
  other match if that's replaced, kept, a shared part or decided to be left, and its own match stays
  on the list.
- A decision about the project folder's own name doesn't change the reasons of the other matches in
  a path through that folder, so the sheet's other lines still fit. Such a match may be listed as
  not reaching the copy when, as decided, it does.

Skipping
- Only one `/` at a pattern's end and one `./` at its start are dropped, so `build//`, `././build`,
  `.` and `../old/build` fit nothing. `build/` fits a file too, and `**` is the same as `*`.
- A pattern that begins with `-` is given as `--skip=-x`.
- A pattern is compared with a link's own name or path, and never with where it leads.
- `.git`, a pipe or a device that fits a pattern is skipped as any other entry is, so it's only
  listed with `--all`.
- What's skipped is still the project's. Its names count as the project's own, and its links still
  show which shared parts are used, so skipping changes no byte of another file.
- A skipped file isn't opened. A skipped folder that can't be read, or a skipped entry that goes
  away meanwhile, doesn't stop the copy.

Files
- UTF-16 is binary, and any other encoding is text. The new name is written in UTF-8. An old name
  with letters outside ASCII is only renamed in UTF-8. A file that has it in Latin-1 or UTF-16 is
  listed.
- A text file is held in memory, one at a time.
- Modes are kept, but for set-user-ID and set-group-ID. A folder's owner can always write to it, and
  the top folder follows the umask too. Owners and attributes aren't kept, and hard links become
  separate files.
- A file whose bytes are unchanged keeps its time, to the second. Everything else is new.
- Nothing is copied if two entries would get one name, or if a file that isn't skipped can't be read
  or changes while it's read.
- Nothing is copied if a new name would pass 255 bytes or a link's target 4,095, or if a name begins
  with `.partial-tree-of-`.
- A run that's killed leaves a hidden `.partial-tree-of-` folder, which the next run removes.
