#!/bin/sh
# Renames the folder that a watcher is working in, and then the one above it.
set -eu

top=$PWD
mkdir -p games/draft
cd games/draft
echo 'shader sky sky.frag' > shaders.txt
echo day > sky.frag
"$PROGRAM" watch shaders.txt -o out -- cp '{in}' '{out}' > events 2>&1 &
watcher=$!
trap 'kill $watcher 2> /dev/null || true' EXIT

is_installed() {
  for _ in $(seq 600); do
    if grep -qsx "$1" out/sky; then return; fi
    sleep 0.05
  done
  echo "'$1' wasn't installed"
  cat events
  exit 1
}

is_installed day
mv "$top/games/draft" "$top/games/final"
echo dusk > sky.frag
is_installed dusk
mv "$top/games" "$top/work"
echo night > sky.frag
is_installed night
