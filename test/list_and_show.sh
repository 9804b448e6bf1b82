#!/bin/sh
# Runs `list` and `show` on real files, and on a pipe.
set -eu

mkdir lib
printf 'search lib\nshader sky sky.frag\nswitch SUN\n' > shaders.txt
printf '#ifdef SUN\n#include "sun.h"\n#endif\nsky\n' > sky.frag
echo sun > lib/sun.h

[ "$("$PROGRAM" list shaders.txt | paste -sd " ")" = 'sky sky+SUN' ]
[ "$("$PROGRAM" show shaders.txt sky+SUN | paste -sd " ")" = '#define SUN 1 sun sky' ]

# A pipe where a header should be is refused, and doesn't hang the program.
mkfifo sun.h
if "$PROGRAM" show shaders.txt sky+SUN 2> errors; then exit 1; fi
grep '^sun.h: ' errors
