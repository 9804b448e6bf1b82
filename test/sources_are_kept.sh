#!/bin/sh
# The first variant's result has the name of a header that only the last variant includes. Those
# between them take long enough to examine that the first one's compile has ended by then.
set -eu

echo 'a day of work' > fog
echo mist > mist.frag
seq 4000 > large.frag
echo '#include "fog"' > water.frag
{
  echo 'shader fog mist.frag'
  echo 'shader large large.frag'
  seq -f 'switch S%.0f' 11
  echo 'shader water water.frag'
} > shaders.txt

code=0
"$PROGRAM" build shaders.txt -o . -- sh -c 'cksum < $0 > $1' '{in}' '{out}' > events 2> errors || code=$?
[ "$(cat fog)" = 'a day of work' ] || { echo "the header now holds: $(cat fog)"; exit 1; }
[ $code = 2 ]
grep 'a result would replace the source .*/fog$' errors
