#!/bin/sh
# Runs real compilers that end badly. Each writes a result first, so only the way that it ends can
# keep that from replacing the last working one.
set -eu

echo 'shader sky sky.frag' > shaders.txt
echo day > sky.frag

# Builds with this script as the compiler. Its $0 is the source, and its $1 the result.
build() {
  code=0
  "$PROGRAM" build shaders.txt -o out --timeout "${2:-1m}" -- sh -c "$1" '{in}' '{out}' \
    > events 2> errors || code=$?
}

stop() { echo "$1"; cat events errors; exit 1; }

is_refused() {
  build "$1" "${3:-}"
  [ $code = 1 ] || stop "$1: it exited with $code"
  # Stet's runtime adds a line of its own when it kills what a child has left.
  [ "$(grep -v '^Exec: ' errors)" = "sky.frag: the compiler $2" ] || stop "$1: the reason is wrong"
  [ "$(paste -sd , events)" = 'failed sky,idle: 0 up to date, 1 failing' ] || stop "$1: wrong events"
  [ "$(cat out/sky)" = day ] || stop "$1: the last working result is gone"
}

is_installed() {
  build "$1"
  [ $code = 0 ] || stop "$1: it exited with $code"
  [ "$(cat out/sky)" = "$2" ] || stop "$1: it installed '$(cat out/sky)'"
}

is_leftover_gone() {
  leftover=$(cat leftover)
  if kill -0 "$leftover" 2> /dev/null; then stop 'what the compiler left is still running'; fi
  rm leftover
}

is_installed 'cp $0 $1' day
echo night > sky.frag

is_refused 'cp $0 $1; exit 3' 'exited with 3'
is_refused 'cp $0 $1; kill -TERM $$' 'was killed by signal 15'
is_refused 'cp $0 $1; kill -KILL $$' 'was killed by signal 9'
is_refused 'cp $0 $1; sleep 60' 'took over 1s' 1s

# A process that's left could go on writing to the result once it's installed.
is_refused 'cp $0 $1; sleep 60 & echo $! > leftover' 'left a process running'
is_leftover_gone
is_refused 'cp $0 $1; setsid sleep 60 > /dev/null 2>&1 & echo $! > leftover' 'left a process running'
is_leftover_gone

is_refused 'true' 'wrote no result'
is_refused ': > $1' 'wrote no result'
is_refused 'mkdir $1' 'wrote no result'
is_refused 'ln -s $0 $1' 'wrote no result'

# A script that tidies up after itself may take its messages with it.
is_refused 'rm -r "$(dirname $0)"; exit 3' 'exited with 3'
is_installed 'cp $0 $1; rm $0.log' night

# A process that ends soon enough is waited for, so the result is whole.
is_installed 'echo half > $1; (sleep 0.1; cp $0 $1) &' night
