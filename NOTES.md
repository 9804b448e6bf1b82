# Notes

## Open questions
None.

## Rules that must always hold
1. An edit inside a branch that a variant doesn't take never recompiles that variant.
2. A result built from superseded text is never installed, however long it was kept.
3. A failed compile leaves the last working variant in place, and the game never sees half a result.
4. Every variant whose active text changed is rebuilt, even if the change is a new file that hides an older one, however its includes are written, and with or without `--poll`.
5. No variant that's off screen starts compiling while one that's on screen is waiting to.
6. A condition never guesses at `true` or a `GL_` name.
7. No variant is compiled from a file that hasn't settled.
8. A variant only ever gets a result that was compiled from exactly its current text and file name, by the current command with its shader's current arguments.
9. Leaving out a switch never changes the code that the compiler gets after expanding macros, apart from line numbers, however the shader's arguments spell a macro.
10. With `--reuse`, no text is compiled while a good result for it is installed or kept, or its compile is running.
11. A failed or stopped compile's output is never kept for reuse.
12. The compiler gets its shader's words in order, each as one argument, with only `{in}` and `{out}` changed.
13. With no `arguments` line and no `{args}`, the compiler gets the command as it was given, and results from before there were such lines stay up to date.

## Other rules
- A save counts as over once the files have been left alone for `--settle` (50 ms), and no program has the changed file open for writing. Until then the variants that use it are neither compiled nor installed. Linux can't tell about writers of another user's file, which gets only the settling time.
- In `watch` and `build` a file that's read for the first time settles too, and so does one that turns up behind a new folder or link. That includes the manifest at a start. Its date says how much of `--settle` is left, so an older one causes no wait, and one dated in the future waits one settling time at most. A file that's missing has no date, and causes no wait. `list` and `show` never wait.
- A variant on screen keeps its turn during that wait, so none that's off screen starts. If the file changes again, the others go ahead.
- A file that keeps changing holds up the variants that use it until it stops, and the others for 20 settling times at most, plus any wait for a poll. The wait before replacing a file from elsewhere, below, is the exception. A file that's polled, or rewritten all the time, counts as left alone once it's found with the same contents after the settling time.
- A disk that doesn't report changes, such as a network share, needs `--poll`. A path that can't be watched is polled without it.
- A poll starts every 250 ms, or as soon as the last has ended, and it takes one more to end a save. But while there are variants to examine, compile or install, each poll is followed by a rest that's twice as long, so a save may take longer to be noticed and to end. A poll that ends a save may come before the last one's rest. One that was put off is made before `idle` is printed.
- A compile is stopped as soon as its variant has another text, or leaves the manifest. If the variant has no text, as when an include is missing, the compile runs on until a variant on screen needs its place. Starting it afresh later doesn't count as a recompile. No other compile is stopped to make room, even if it's off screen or its files are being saved.
- If a compile ends while its variant has no text, its outcome is kept, whether that's a result or a failure. It's used if the same text comes back, and dropped if another text comes, the variant leaves the manifest or the watcher exits. Meanwhile the variant counts as failing, `idle` is still printed and `build` still exits.
- A visible list that's missing or empty leaves the game's last one in force. Any list that stood for a second counts, whether or not the watcher was idle. Unknown names in it are ignored.
- A compile fails unless it exits with 0 within `--timeout`, writes a result that isn't empty, and leaves no process running for over a second.
- A variant that failed is tried again when its text changes, or at the next start. A message that several variants share is shown once for each save, and only its first 64 KB.
- The next start compiles only what has changed, including a result that was changed or removed by hand, which a running watcher doesn't notice. It notices another command line, but not a new version of the same compiler: remove .shaderwatch in the `--out` folder for that, while no watcher is running.
- A change to a shader's arguments counts as another text for each of its variants, in all of these rules. What counts is the command with the words in place, so spreading them over other lines, or moving the last ones from the command to the manifest, compiles nothing.
- A zero byte in an `arguments` line makes the manifest invalid, as no program can be given one. Arguments that are too long for Linux mean that the compiler can't be started.
- `{in}` and `{out}` are filled in once, so they're plain text in a file's or a folder's name.
- An invalid manifest stops a start, but a running watcher carries on with the last valid one. A variant that leaves the manifest keeps its last result.
- The watcher exits with 2 if the compiler can't be started, if the `--out` folder can't be written or another watcher has it, or if a result would replace a source or a link to one. A source is the manifest, or a file that some variant reaches. So the first result to replace a file from elsewhere waits until every variant has been examined. That may outlast 20 settling times, even on screen, as a variant can't be examined while its files keep changing.
- A result replaces any other file in its place, even one that the watcher didn't make.
- A variant fails if it reaches something that the watcher can't follow: a macro with arguments in a condition (even in an operand that's passed over), an include named by a macro, `#include_next`, `#import`, `#embed`, or `#pragma push_macro` or `pop_macro`.
- Two `predefined` values count as the same only if they're written the same, apart from the space around them. So `1` and `01` clash, and so do `1+1` and `1 + 1`.
- Messages name a header by its path as it was written, with every `..`. Only `waiting for … to be closed` uses the shortened path, as many includes may share that.
- An `#undef` doesn't stand in for an `undefined` line, and nor does a switch that's off. So a `GL_` name is refused after either, unless it has that line.
- In a condition, a signed overflow is a mistake, and so are a division by zero, a shift by less than 0 or over 63, and a decimal number from 2^63 up that has no `u`.
- In every file a line ends with LF, CR LF or CR, and a byte order mark is ignored.
- Comments and blank lines aren't active text. They never reach the compiler, so editing one compiles nothing.
- `#line` is dropped, and `__LINE__` and debug information count the lines of the active text.
- To stop runaway input, these are refused: over 1,000,000 variants, a variant's name over 255 bytes, includes or conditions nested about 200 deep, over 100,000 includes in a variant, and over 100,000 tokens in a condition.

## Other rules with `--reuse`
- A name can be spelled with any digits, even ones that aren't in the text, as `__LINE__` may supply them. `%:%:`, which is C's other spelling of `##`, counts as `##`.
- The rules above for stopping a compile, and for keeping its outcome, apply once they hold for every variant that shares it. But a result that's finished is kept under `--keep` even if no variant wants it any more.
- The result of a compile that ended while one of its variants had no text stays while that variant waits for it, even over `--keep` or with 0, as rule 1 needs. It counts towards the limit.
- If the screen needs the place of a compile whose variants have all lost its text, the watcher looks for another variant with that text for 0.2 s, and then stops the compile. If the screen doesn't need the place, it looks at them all.
- A variant that comes to have a text whose failure is remembered fails with no compile. One that has no text, or is being saved, still remembers its failure.
- Results and failures that are off screen are handed out in the order that they became ready.
- The result of a variant that has left the manifest still counts as installed. So does one that was changed by hand, until the watcher tries to copy it or starts again.
- A result goes out of use when the last variant that has it gets another. A run without `--reuse` neither adds to the kept results nor removes any.
- Adding or dropping `--reuse` changes the text of a variant that has an unused switch, so that variant is built again.
