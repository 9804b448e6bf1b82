# Reviews

## 2027-01-09, of commit 50f4610

All of this was run on the built program, with `cp`, `cpp` and scripts as compilers. No real shader compiler or network share was at hand.

### Bugs, worst first

**1. `/*` between single quotes begins a comment, so an edit in a branch that isn't taken can drop active code with no warning.** The manifest is `shader s s.hlsl` and `switch OLD`, and s.hlsl is:

    #ifdef OLD
    #error include the lights first
    #else
    float fog = 1.0; /* thick */
    float sun = 2.0;
    #endif
    float end;

Run `build m.txt -o o -- cp {in} {out}`, change line 2 to `#error include 'lights/*.h' first`, and run it again.
- Right: `s` isn't compiled again, as it doesn't take that branch (SPEC.md, and rule 1). The edit opens no comment: `cpp -Wall -pedantic` still gives all three `float` lines, with no warning.
- Seen: `installed s`, and o/s has only `float end;`. The message for `s+OLD` is cut to `#error include 'lights`.
- Prose with one apostrophe does the same, such as `don't use data/*.bin` under `#if 0`. C leaves that case undefined, but `cpp` opens no comment there either. If the next `*/` comes after the `#endif`, the variant fails with "this #if has no #endif".

**2. With `--poll`, a build takes minutes instead of seconds once the project is large or the disk is slow.** Each shader is `sN/a.frag` in a folder of its own, with no switches. It has a line `#include "hK.glsl"` for each of some one-line headers, which are in `search inc`. Run `build m.txt -o o -- cp {in} {out}` into an empty folder, on four cores. No source changes meanwhile.

| Shaders | Includes in each | Disk | Without `--poll` | With it |
|-|-|-|-|-|
| 2,000 | 30 | local | 5 s | 18 s |
| 3,000 | 40 | local | 7 s | 255 s, and 245 s in a second run |
| 200 | 5 | each open slowed by 0.5 ms | 16 s | 177 s |

- Right: about the same time either way. NOTES.md tells the users of network shares to give `--poll`, so the last row is the case that it's for.
- That row was run under `strace -f --seccomp-bpf -o /dev/null -e trace=openat,openat2,open -e inject=openat,openat2,open:delay_enter=500`, with 100 more lines of code in each shader.

**3. A macro's name is cut at `$` or at a letter that isn't ASCII, and the wrong branch is installed with no warning.**

    #define GRÖSSE 1
    #ifdef GRÜN
    wrong
    #else
    right
    #endif

- Right: `right`, as `cpp` gives, or else a refusal. GRÜN was never defined.
- Seen: `installed`, with `wrong`. Likewise `#define A$B 1` makes `#ifdef A` true. GLSL allows no such names, so this needs a compiler that's built on C's preprocessor.

**4. Two kinds of condition that README.md allows make the variant fail.** Both say so, and install nothing.
- `#define AT_LEAST(n) (3 >= n)` and then `#if defined(NEW) && AT_LEAST(2)`, with NEW undefined. Right: false, as in `cpp`, since README.md says that an operand that `&&` passes over fails nothing. Seen: "AT_LEAST(…) has arguments, which the watcher doesn't evaluate". NOTES.md can be read as meaning this, and then README.md's sentence is what's wrong.
- `#if 'A' == 65`. Right: true, as it's "a C integer expression", and isn't among the things that NOTES.md refuses. Seen: "unexpected 'A' == 65".

### Known gaps that could hurt, for the owner to decide

README.md or NOTES.md names each of these, unless it says otherwise here. Each was seen.
- **A source can be lost.** With `--out` in the sources' folder, a shader named `fog.glsl` replaced the header fog.glsl. Another shader included that header, but had a mistyped include above it, and so didn't "reach" it just then.
- **A macro that only the compiler knows picks the wrong branch,** with no warning. That happened with `arguments -DPIXEL` and `#ifdef PIXEL`, and with `#ifdef __STDC__` under `cpp`, which is the same case as `__HLSL_VERSION`.
- **With `--reuse`, variants that should differ get one result** if a macro is given in another spelling. With `switch QUALITY 1 2` and the text `int q = LEVEL;`, `arguments --define-macro=LEVEL=QUALITY` and `arguments -Wp,-DLEVEL=QUALITY` each gave `int q = QUALITY;` for both. `-DLEVEL=QUALITY` and `-D LEVEL=QUALITY` work.
- **A file that's named in `arguments` goes stale.** After `arguments -include pre.h` and an edit to pre.h, even a new `build` calls the old result up to date, and exits with 0.
- **A result that's deleted under a running watcher** stays missing, even when its source is saved unchanged, and `idle` counts it as up to date.
- **`build` waits without limit** for a source that some program holds open for writing, even if nothing is being written. It does say which file.
- **A compiler's second output is deleted,** as with `arguments -Fd {out}.pdb` (tried with a script). Neither page says so.

### What else was tried, and held

- About 2,500 rounds of random changes under a running watcher, each compared with `show` once it was idle. They mixed three ways of saving, undos, failing compiles, missing files, a link that hides a search folder, edits to the manifest, its arguments and the visible list, and kills and restarts. They ran with and without `--reuse`, `--keep 0` and `--poll`.
- About 50 odd sources against `cpp`: continuations, comments in directives, deep nesting and long conditions. Beyond the bugs above, it refuses `#include <a//b.h>`, `0b11` and a comma in a condition, and says so.
- Arguments with quotes, `$`, `#`, `{args}`, `{{in}}` and odd spaces. Only ASCII spaces split them, and a vertical tab doesn't.
- Variant names of 255 bytes, a folder whose name isn't UTF-8, and 1,000,000 variants that all reach an `#error` (10 s). A source whose own file name has 255 bytes stops the whole build with a misleading "can't run cp".
- Compilers that hang, write half a result, write a folder or remove their own. A watcher that's suspended, or whose output is blocked, for longer than `--timeout`.
- Results, stamps and kept results that were cut short, a save through `mmap`, a second watcher, and removing `--out` while it's in use.

## 2027-01-09, a second review, of commit 7a05feb

The code hasn't changed since the review above, so its findings still stand and aren't repeated. This one also used the built program, with `cp`, `cpp`, `gcc` and scripts as compilers.

### Bugs, worst first

**1. A second `predefined` line for a name silently overrides the first, and a shader is installed with the wrong branch.** The manifest is:

    shader sky s.hlsl
      arguments -D__STAGE=0
      predefined __STAGE 0
    shader skin s.hlsl
      arguments -D__STAGE=1
      predefined __STAGE 1

s.hlsl has the lines `#if __STAGE == 0`, `pixel`, `#else`, `vertex` and `#endif`. Run `build m.txt -o o -- cpp -P {args} {in} {out}`.
- Right: a refusal, as for a name that's both `predefined` and `undefined`, or else `pixel` for sky. No compiler has both values at once.
- Seen: both are installed as `vertex`, with no warning and exit code 0.
- A user is led to this. Since `arguments`, a macro such as dxc's `__SHADER_TARGET_STAGE` differs from shader to shader, and the watcher's own message says to "give it a `predefined` or an `undefined` line". Neither page says that a `predefined` line under one shader applies to all.

**2. Includes that are written with `../` take gigabytes, and a minute and a half in place of a second.** There are 40 headers, of 215 KB in all. Header K is `lib(K mod 10)/hK.h`, and has `#pragma once`, includes of the four headers before it, and 100 one-line functions. Each of 2,000 shaders is `sN/a.frag`, has no switches, and includes header 39. Run `build m.txt -o o -- cp {in} {out}` twice, on four cores.

| Includes are written as | First build | Second, with nothing to do | Peak memory |
|-|-|-|-|
| `"lib9/h39.h"`, with `search .` | 6 s | 0.7 s | 15 MB |
| `"../lib9/h39.h"` | 103 s | 90 s | 6,856 MB |

- Right: about the same either way, as the files that are reached and the results are the same.
- It doesn't take nested includes. 500 such shaders that each include 40 plain headers (under 1 MB in all) as `"../common/hK.glsl"` took 1,785 MB, against 31 MB through `search common`.

**3. After .shaderwatch is removed, one file that keeps changing holds up unrelated variants for as long as it changes, even on screen.** The manifest is `shader a a.frag` and `shader b b.frag`, and v.txt lists `a`. Build once, remove o/.shaderwatch (as NOTES.md says to for a new compiler), and edit a.frag. Start `timeout 30 sh -c 'while :; do date +%N > b.frag; sleep 0.01; done' &`, and then `watch m.txt -o o --visible v.txt -- cp {in} {out}`.
- Right: `installed a` within about a second, as happens if .shaderwatch is left. NOTES.md says that such a file holds up "the others for 20 settling times at most".
- Seen: nothing is printed, and o/a stays stale, until the loop ends after 30 s. `--reuse` is no different. Holding b.frag open, by `sleep 7 >> b.frag`, also keeps `a` back, though then the watcher names the file.
- NOTES.md's rule that a result "waits until every variant has been examined" can be read as meaning this. Then the two rules contradict each other, and the owner has to choose.

**4. A message names the wrong line after a continuation or a comment of several lines.** Build this with `gcc -S {in} -o {out}`:

    int a; /* one
     two
     three */ int b = oops;
    #define M(x) \
      x + \
      nope
    int c = M(1);

- Right: `oops` at line 3 and `nope` at line 6, as `gcc` says by itself. README.md says that messages "name your own files and lines".
- Seen: lines 1 and 4. So each mistake in a long macro is put at its `#define`, with a column from the joined line.

**5. `#pragma once` doesn't hold for a header that's reached through a hard link.** a.h has `#pragma once` and `float f = 1;`. Run `ln a.h b.h`, and include both.
- Right: one copy, as it's one file. `gcc -S` compiles the shader.
- Seen: `show` prints the line twice, and the variant fails with "redefinition of 'f'".

### Gaps that could hurt, for the owner to decide

Each was seen. NOTES.md names the first four, and neither page names the rest.
- **Any file in a result's place is lost.** With `--out .`, a shader named `s` replaced an unrelated file `s` with no warning. A game's executable could have such a name.
- **An edit to the compiler's script goes unnoticed.** With `-- ./cc {in} {out}` and a changed `cc`, even a new `build` calls the old result up to date.
- **A compiler that starts a server fails,** with "the compiler left a process running", even if the server detaches itself by `setsid`. No option allows one. It was tried with a script, but Wine (for fxc.exe) and sccache start servers too.
- **A failure that's no fault of the shader's sticks.** Renaming the project's folder during a compile failed that variant, and touching its source didn't try it again.
- **A UTF-16 file, as Windows editors can save, is taken for plain bytes with no warning.** After including such a header with `#define SHADOWS 1`, `#if SHADOWS` was false. In such a shader, an `#include` went to the compiler unfollowed. NOTES.md says only that "a byte order mark is ignored".
- **Extra words after `#ifdef` or `#else` are dropped with no warning.** `#ifdef A || B` tests only A, and `#else if …` is a plain `#else`. `cpp` takes the same branches but warns, and the user's compiler never sees those lines.
- **`search mods # overrides first` names a folder with the comment in its name,** so the overrides are ignored with no warning.
- **Switches go above `#version` if any code comes before it,** such as `#pragma shader_stage(vertex)`. README.md says "after any `#version`".
- **A message is traced back only if it has the input's whole path.** With a script that changes folder and passes just the file's name, a mistake at h.h:4 was shown as s.c:1, which looks like a real place.

### What else was tried, and held

- About 1,050 rounds of random saves, broken includes, edits to the manifest and the visible list, and restarts. These had slow compilers that ignore SIGTERM, one to three jobs, `--settle` from 0, and kept results or .shaderwatch removed. Every round ended with the right results and the right `idle` line.
- About 7,000 random mixes of comments, strings, backslashes, line ends and directives caused no panic. Of the 1,454 that `cpp` accepts without a warning, one differed, and that had a zero byte after a backslash.
- A result's place that's a link, a dangling link or a folder; `--out` or the kept folder as a link; compilers that link or move their input; an old result copied back; and a sync that fails.
- Odd file names, zero bytes in paths, arguments that are empty, `--` or not UTF-8, extreme options, `-j 400`, `nohup`, an ignored SIGCHLD, a 30 MB source and a 300 MB result.
- 16,384 variants took 25 s, and 68 s with all of them on screen.
- 26,000 saves in 10 s with `--settle 0s`. Unrelated writes in the project's folder did no harm at 200,000 a second. At 300,000, a rebuild of 3 s didn't end until they stopped, 90 s later.
