#!/bin/sh
# Files that are read for the first time, with the real kernel's dates and events.
set -eu
. "$(dirname "$0")/helpers.sh"

printf 'search mods\nsearch lib\nshader sky sky.frag\n' > shaders.txt
echo '#include <sun.h>' > sky.frag
mkdir lib
echo sun > lib/sun.h

# Replaces the shell that calls it. The compiler lists each text in the file `compiled`.
become() {
  : > compiled
  exec timeout 60 "$PROGRAM" "$1" shaders.txt -o out --settle "$2" \
    -- sh -c 'paste -sd " " $0 | tee -a compiled > $1' '{in}' '{out}'
}

grow() {
  for line in $(seq "$2" "$3"); do
    echo "$line" >> "$1"
    sleep 0.1
  done
}

await() {
  eventually grep -qx "$1" out/sky
  [ "$(cat compiled)" = "$1" ] || { echo "compiled '$(cat compiled)', and not '$1'"; exit 1; }
  : > compiled
}

# Old files cause no wait, and those from the future no more than the settling time.
touch -d '2 hours ago' shaders.txt sky.frag lib/sun.h
(become build 1h)
await sun
echo star > lib/sun.h
touch -d tomorrow shaders.txt sky.frag lib/sun.h
(become build 1s)
await star

# A header is growing at a start.
echo 0 > lib/sun.h
become watch 2s &
adopt_watcher
grow lib/sun.h 1 5
await "$(seq -s ' ' 0 5)"

# One grows for longer than the settling time, in a folder that wasn't there to be watched.
mkdir mods
grow mods/sun.h 1 25
await "$(seq -s ' ' 25)"

# And one that has just been included.
echo '#include <moon.h>' > sky.frag
grow lib/moon.h 2 26
await "$(seq -s ' ' 2 26)"
