#!/bin/sh
# Tries the built program, $PROGRAM, on a real file system. It runs in an empty folder.
set -eu

same() { [ "$1" = "$2" ] || { echo "expected '$2', but got '$1'"; exit 1; }; }

odd=$(printf '\377\nwavefolder')
mkdir -p old/empty old/private
echo 'make wavefolder' > old/build.sh
echo 'nothing to rename' > "old/$odd"
printf 'wavefolder\000' > old/wavefolder.bin
mkfifo old/pipe
ln -s pipe old/input
chmod 4755 old/build.sh
chmod 444 old/wavefolder.bin
chmod 700 old/private
chmod 750 old
touch -d @1000000000 old/build.sh old/wavefolder.bin

"$PROGRAM" old/ new/ --from 'Wave Folder' --to 'Ring Mod' > list
same "$(cat new/build.sh)" 'make ringmod'
cmp old/wavefolder.bin new/ringmod.bin
cmp "old/$odd" "new/$(printf '\377\nringmod')"
same "$(cd new && stat -c %a . build.sh ringmod.bin private | xargs)" '750 755 444 700'
same "$(stat -c %Y new/ringmod.bin)" 1000000000
[ "$(stat -c %Y new/build.sh)" -gt 1000000000 ]
[ -d new/empty ]
[ ! -e new/pipe ]
grep -qx 'pipe: not copied: not a file, a folder or a link' list
grep -qx "input: this link leads to something that isn't copied" list

# The exit code tells a lost list from a lost copy.
code=0
"$PROGRAM" old again --from 'Wave Folder' --to 'Ring Mod' > /dev/full || code=$?
same $code 3
[ -f again/build.sh ]

# Links keep their form where they can, and those that can't work are listed.
mkdir -p modules/wavefolder/.git shared far/away
touch shared/wavefolder.h modules/wavefolder/wavefolder.c
(
  cd modules/wavefolder
  ln -s ../../shared/wavefolder.h common.h
  ln -s ./wavefolder.c main.c
  ln -s ../wavefolder/wavefolder.c around.c
  ln -s build/wavefolder.hex firmware
  ln -s loop loop
  ln -s .git history
)
"$PROGRAM" modules/wavefolder modules/ringmod --from 'Wave Folder' --to 'Ring Mod' > list
same "$(cd modules/ringmod && readlink common.h main.c around.c firmware loop | xargs)" \
  '../../shared/wavefolder.h ./ringmod.c ringmod.c build/ringmod.hex loop'
diff - list <<'END'
.git: not copied: the old product's history
common.h:target: left "wavefolder": it names a shared part
firmware: this link couldn't be followed in the project either
history: this link leads to something that isn't copied
loop: this link couldn't be followed in the project either
END
"$PROGRAM" modules/wavefolder far/away/ringmod --from 'Wave Folder' --to 'Ring Mod' > list
same "$(readlink far/away/ringmod/common.h)" ../../../shared/wavefolder.h
