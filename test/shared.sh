#!/bin/sh
# A module that uses shared parts still builds and runs after it's cloned.
set -eu

mkdir -p shared/dsp 'Shared Parts' modules/wave-folder/src
echo 'wavefolder_table_size() { echo 256; }' > shared/dsp/wavefolder_table.sh
echo 'GAIN=2' > shared/dsp/wavefolder.sh
echo 'BIAS=1' > shared/dsp/WaveFolder.conf
touch shared/dsp/wave_folder_panel.png
echo 'KNOBS=3' > 'Shared Parts/wavefolder knobs'
echo 'JACKS=4' > 'Shared Parts/Wave Folder jacks'
echo 'PINS=6' > 'Shared Parts/wavefolder_pins'
echo 'WIDTH=7' > 'Shared Parts/wavefolder_width'

cd modules/wave-folder
ln -s ../../shared/dsp lib
echo 'WAVE_FOLDER_PANEL=8hp' > src/wave_folder_panel.sh
echo 'LEDS=5' > 'my wavefolder.sh'
cat > build.sh <<'END'
set -eu
. lib/wavefolder_table.sh
. src/wave_folder_panel.sh
echo "Wave Folder: $(wavefolder_table_size) $WAVE_FOLDER_PANEL"
. lib/wavefolder.sh
PATH=lib . WaveFolder.conf
. '../../Shared Parts/wavefolder knobs'
. ../../Shared\ Parts/Wave\ Folder\ jacks
PATH=. . "my wavefolder.sh"
HERE=$PWD
. "$HERE"/../../'Shared Parts'/wavefolder_pins
eval ". \"../../Shared Parts/wavefolder_width\""
echo "$GAIN $BIAS $KNOBS $JACKS $LEDS $PINS $WIDTH"
END

cd ..
"$PROGRAM" wave-folder ring-mod --from 'Wave Folder' --to 'Ring Mod' > ../list
rm -r wave-folder
cd ring-mod
[ "$(sh build.sh | xargs)" = 'Ring Mod: 256 8hp 2 1 3 4 5 6 7' ]
[ -f src/ring_mod_panel.sh ]
diff - ../../list <<'END'
build.sh:2: left "lib/wavefolder_table": it names a shared part
build.sh:4: left "wavefolder_table_size": it names a shared part
build.sh:5: left "lib/wavefolder": it names a shared part
build.sh:6: left "WaveFolder": it names a shared part
build.sh:7: left "Parts/wavefolder": it names a shared part
build.sh:8: left "Parts/Wave\ Folder": it names a shared part
build.sh:11: left "/wavefolder_pins": it names a shared part
build.sh:12: left "Parts/wavefolder_width": it names a shared part
END
