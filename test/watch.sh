#!/bin/sh
# Runs a watcher against the real kernel: editors' ways of saving, links, folders that move, and
# compilers that have to be killed.
set -eu
. "$(dirname "$0")/helpers.sh"

mkdir -p src sdk/v1 sdk/v2
ln -s sdk/v1 lib
cat > shaders.txt <<'END'
search mods/deep
search lib
shader sky src/sky.frag
  switch SUN
shader marker src/marker.frag
END
printf '#ifdef SUN\n#include <sun.h>\n#endif\nsky\n' > src/sky.frag
echo one > sdk/v1/sun.h
echo two > sdk/v2/sun.h

cat > compiler <<'END'
#!/bin/sh
text=$(grep -v '^#' "$1" | paste -sd ' ')
case $1 in *sky.frag) echo "$text" >> compiled ;; esac
echo half > "$2"
case $text in
  *typo*) echo "$1:$(grep -n typo "$1" | cut -d: -f1): unknown word"; exit 1 ;;
  *stuck*) sleep 120 & echo $! > sleeper; wait ;;
esac
echo "$text" > "$2"
END
chmod +x compiler

"$PROGRAM" watch "$PWD/shaders.txt" -o out -j 2 --settle 300ms -- ./compiler '{in}' '{out}' \
  > events 2> errors &
adopt_watcher

stop() { echo "$step: $1"; cat events errors; exit 1; }

await() { eventually "$@" || stop 'it never happened'; }
holds() { [ "$(cat "$1")" = "$2" ]; }
has_marks() { [ "$(grep -c '^installed marker' events)" = $marks ]; }
is_idle() { tail -n 1 events | grep -q '^idle'; }
is_gone() { ! kill -0 "$1"; }

# Checks the texts that were compiled since the last call, and what's installed for sky+SUN. Once
# the marker's result is in, the watcher has also seen every earlier save.
marks=0
expect() {
  marks=$((marks + 1))
  echo $marks > src/marker.frag
  await has_marks
  await is_idle
  compiled=$(sort compiled | paste -sd ,)
  [ "$compiled" = "$1" ] || stop "compiled '$compiled', and not '$1'"
  holds out/sky+SUN "$2" || stop "installed '$(cat out/sky+SUN)', and not '$2'"
  : > compiled
}

step='the first build'
expect 'one sky,sky' 'one sky'

step='a save by rename, in a branch that one variant takes'
sed -i 's/^#endif/glare\n#endif/' src/sky.frag
expect 'one glare sky' 'one glare sky'

step='a save that moves the old file away first, in a branch that nobody takes'
mv src/sky.frag src/sky.frag~
printf '#ifdef SUN\n#include <sun.h>\nglare\n#elif 0\nnight\n#endif\nsky\n' > src/sky.frag
rm src/sky.frag~
expect '' 'one glare sky'

step='a slow save'
exec 3> src/sky.frag
printf '#ifdef SUN\n#include <sun.h>\n#endif\n' >&3
await grep -q 'waiting for .*src/sky.frag to be closed' errors
echo sky >&3
exec 3>&-
expect 'one sky' 'one sky'

step='a link on the search path is pointed elsewhere'
ln -sfn sdk/v2 lib
expect 'two sky' 'two sky'

step='a folder behind that link is replaced'
cp -r sdk fresh
echo three > fresh/v2/sun.h
mv sdk old
mv fresh sdk
expect 'three sky' 'three sky'

step='a write through another hard link'
ln sdk/v2/sun.h old/alias
expect '' 'three sky'
echo four > old/alias
expect 'four sky' 'four sky'

step='a file in new folders hides the old one'
mkdir -p mods/deep
echo five > mods/deep/sun.h
expect 'five sky' 'five sky'

step='the header becomes a link that leads round in a circle'
ln -s sun.h circle
mv circle mods/deep/sun.h
expect '' 'five sky'

step='and then a link to an absolute path, whose file is edited'
echo far > far.h
ln -s "$PWD/far.h" link
mv -T link mods/deep/sun.h
expect 'far sky' 'far sky'
echo five > far.h
expect 'five sky' 'five sky'

step='the hidden file is edited'
echo six > lib/sun.h
expect '' 'five sky'

step='the folders move away, and back'
mv mods aside
expect 'six sky' 'six sky'
mv aside mods
expect 'five sky' 'five sky'

step='a compile fails'
printf '\n\ntypo\n' > mods/deep/sun.h
expect 'typo sky' 'five sky'
grep -q 'mods/deep/sun.h:3: unknown word' errors || stop "the error wasn't traced to its line"

step='a superseded compile is killed, with what it started'
echo stuck > mods/deep/sun.h
await test -s sleeper
rm -r mods
expect 'six sky,stuck sky' 'six sky'
await is_gone "$(cat sleeper)"

step='the system drops events'
kill -STOP $watcher
seq -f 'src/noise%.0f' 20000 | xargs touch
echo seven > lib/sun.h
kill -CONT $watcher
expect 'seven sky' 'seven sky'

step='a signal stops the compilers'
rm sleeper
echo stuck > lib/sun.h
await test -s sleeper
kill $watcher
code=0
wait $watcher || code=$?
[ $code = 143 ] || stop "it exited with $code"
await is_gone "$(cat sleeper)"
holds out/sky+SUN 'seven sky' || stop 'the last working result is gone'
