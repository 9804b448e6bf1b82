# Reviews

## 2027-01-09, of commit 50f4610

All of this was run on the built program, with `cp`, `cpp` and scripts as compilers. No real shader compiler or network share was at hand.

### Bugs, worst first

**1. `/*` between single quotes begins a comment, so an edit in a branch that isn't taken can drop active code with no warning.** The manifest is `shader s s.hlsl` and `switch OLD`, and s.hlsl is:

    #ifdef OLD
    #error include the lights first
    #else
    float fog = 1.0; /* thick */
    float sun = 2.0;
    #endif
    float end;

Run `build m.txt -o o -- cp {in} {out}`, change line 2 to `#error include 'lights/*.h' first`, and run it again.
- Right: `s` isn't compiled again, as it doesn't take that branch (SPEC.md, and rule 1). The edit opens no comment: `cpp -Wall -pedantic` still gives all three `float` lines, with no warning.
- Seen: `installed s`, and o/s has only `float end;`. The message for `s+OLD` is cut to `#error include 'lights`.
- Prose with one apostrophe does the same, such as `don't use data/*.bin` under `#if 0`. C leaves that case undefined, but `cpp` opens no comment there either. If the next `*/` comes after the `#endif`, the variant fails with "this #if has no #endif".

**2. With `--poll`, a build takes minutes instead of seconds once the project is large or the disk is slow.** Each shader is `sN/a.frag` in a folder of its own, with no switches. It has a line `#include "hK.glsl"` for each of some one-line headers, which are in `search inc`. Run `build m.txt -o o -- cp {in} {out}` into an empty folder, on four cores. No source changes meanwhile.

| Shaders | Includes in each | Disk | Without `--poll` | With it |
|-|-|-|-|-|
| 2,000 | 30 | local | 5 s | 18 s |
| 3,000 | 40 | local | 7 s | 255 s, and 245 s in a second run |
| 200 | 5 | each open slowed by 0.5 ms | 16 s | 177 s |

- Right: about the same time either way. NOTES.md tells the users of network shares to give `--poll`, so the last row is the case that it's for.
- That row was run under `strace -f --seccomp-bpf -o /dev/null -e trace=openat,openat2,open -e inject=openat,openat2,open:delay_enter=500`, with 100 more lines of code in each shader.

**3. A macro's name is cut at `$` or at a letter that isn't ASCII, and the wrong branch is installed with no warning.**

    #define GRÖSSE 1
    #ifdef GRÜN
    wrong
    #else
    right
    #endif

- Right: `right`, as `cpp` gives, or else a refusal. GRÜN was never defined.
- Seen: `installed`, with `wrong`. Likewise `#define A$B 1` makes `#ifdef A` true. GLSL allows no such names, so this needs a compiler that's built on C's preprocessor.

**4. Two kinds of condition that README.md allows make the variant fail.** Both say so, and install nothing.
- `#define AT_LEAST(n) (3 >= n)` and then `#if defined(NEW) && AT_LEAST(2)`, with NEW undefined. Right: false, as in `cpp`, since README.md says that an operand that `&&` passes over fails nothing. Seen: "AT_LEAST(…) has arguments, which the watcher doesn't evaluate". NOTES.md can be read as meaning this, and then README.md's sentence is what's wrong.
- `#if 'A' == 65`. Right: true, as it's "a C integer expression", and isn't among the things that NOTES.md refuses. Seen: "unexpected 'A' == 65".

### Known gaps that could hurt, for the owner to decide

README.md or NOTES.md names each of these, unless it says otherwise here. Each was seen.
- **A source can be lost.** With `--out` in the sources' folder, a shader named `fog.glsl` replaced the header fog.glsl. Another shader included that header, but had a mistyped include above it, and so didn't "reach" it just then.
- **A macro that only the compiler knows picks the wrong branch,** with no warning. That happened with `arguments -DPIXEL` and `#ifdef PIXEL`, and with `#ifdef __STDC__` under `cpp`, which is the same case as `__HLSL_VERSION`.
- **With `--reuse`, variants that should differ get one result** if a macro is given in another spelling. With `switch QUALITY 1 2` and the text `int q = LEVEL;`, `arguments --define-macro=LEVEL=QUALITY` and `arguments -Wp,-DLEVEL=QUALITY` each gave `int q = QUALITY;` for both. `-DLEVEL=QUALITY` and `-D LEVEL=QUALITY` work.
- **A file that's named in `arguments` goes stale.** After `arguments -include pre.h` and an edit to pre.h, even a new `build` calls the old result up to date, and exits with 0.
- **A result that's deleted under a running watcher** stays missing, even when its source is saved unchanged, and `idle` counts it as up to date.
- **`build` waits without limit** for a source that some program holds open for writing, even if nothing is being written. It does say which file.
- **A compiler's second output is deleted,** as with `arguments -Fd {out}.pdb` (tried with a script). Neither page says so.

### What else was tried, and held

- About 2,500 rounds of random changes under a running watcher, each compared with `show` once it was idle. They mixed three ways of saving, undos, failing compiles, missing files, a link that hides a search folder, edits to the manifest, its arguments and the visible list, and kills and restarts. They ran with and without `--reuse`, `--keep 0` and `--poll`.
- About 50 odd sources against `cpp`: continuations, comments in directives, deep nesting and long conditions. Beyond the bugs above, it refuses `#include <a//b.h>`, `0b11` and a comma in a condition, and says so.
- Arguments with quotes, `$`, `#`, `{args}`, `{{in}}` and odd spaces. Only ASCII spaces split them, and a vertical tab doesn't.
- Variant names of 255 bytes, a folder whose name isn't UTF-8, and 1,000,000 variants that all reach an `#error` (10 s). A source whose own file name has 255 bytes stops the whole build with a misleading "can't run cp".
- Compilers that hang, write half a result, write a folder or remove their own. A watcher that's suspended, or whose output is blocked, for longer than `--timeout`.
- Results, stamps and kept results that were cut short, a save through `mmap`, a second watcher, and removing `--out` while it's in use.
