#!/bin/sh
# Gives a real compiler a shader's own arguments, which no shell may get to see.
set -eu

# The compiler's result is its source's path, its result's path, and then its other arguments.
build() {
  "$PROGRAM" build shaders.txt -o out -- sh -c 'printf "%s\n" "$@" > "$2"' cc '{in}' '{out}' '{args}'
}

echo day > a.hlsl
printf 'shader a a.hlsl\narguments "x y" $HOME * # {args} ; --help\n' > shaders.txt
build
[ "$(tail -n +3 out/a | paste -sd ,)" = '"x,y",$HOME,*,#,{args},;,--help' ]

printf 'shader a a.hlsl\narguments {in} -Fd{out}.pdb\n' > shaders.txt
build
[ "$(tail -n +3 out/a | paste -sd ,)" = "$(sed -n 1p out/a),-Fd$(sed -n 2p out/a).pdb" ]

printf 'shader a a.hlsl\narguments %s\n' "$(seq -s ' ' 20000)" > shaders.txt
build
[ "$(tail -n +3 out/a)" = "$(seq 20000)" ]

# Linux allows no argument this long.
printf 'shader a a.hlsl\narguments %04000000d\n' 0 > shaders.txt
code=0
build 2> errors || code=$?
[ $code = 2 ] && [ "$(tail -n 1 out/a)" = 20000 ] || exit 1
grep "^shaderwatch: can't run sh: " errors
