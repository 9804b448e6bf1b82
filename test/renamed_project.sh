#!/bin/sh
# Renames the folder that a watcher is working in, and then the one above it.
set -eu
. "$(dirname "$0")/helpers.sh"

top=$PWD
mkdir -p games/draft
cd games/draft
echo 'shader sky sky.frag' > shaders.txt
echo day > sky.frag
"$PROGRAM" watch shaders.txt -o out -- cp '{in}' '{out}' > events 2>&1 &
adopt_watcher

is_installed() { eventually grep -qx "$1" out/sky || { cat events; exit 1; }; }

is_installed day
mv "$top/games/draft" "$top/games/final"
echo dusk > sky.frag
is_installed dusk
mv "$top/games" "$top/work"
echo night > sky.frag
is_installed night
