# Notes

## Open questions
None.

## Rules that must always hold
1. An edit inside a branch that a variant doesn't take never recompiles that variant.
2. A variant only ever gets a result that was compiled from exactly its current text and file name, by the current command with its shader's current arguments. So one from superseded text is never installed, however long it was kept.
3. A failed compile leaves the last working variant in place, and the game never sees half a result. A failed or stopped compile's output is never kept for reuse.
4. Every variant whose active text changed is rebuilt, even if the change is a new file that hides an older one, however its includes are written, and with or without `--poll`.
5. No variant that's off screen starts compiling while one that's on screen is waiting to.
6. No variant is compiled from a file that hasn't settled.
7. A condition never guesses at `true` or a `GL_` name.
8. The compiler gets its shader's words in order, each as one argument, with only `{in}` and `{out}` changed.
9. Leaving out a switch never changes the code that the compiler gets after expanding macros, apart from line numbers, however the shader's arguments spell a macro.
10. With `--reuse`, no text is compiled while a good result for it is installed or kept, or its compile is running.

## Other rules

### Saves
- **A file has settled** once the files have been left alone for `--settle` (50 ms), and no program has it open for writing. Until then the variants that use it are neither compiled nor installed, and it holds up the others for 20 settling times at most, plus any wait for a poll. One that's polled, or rewritten all the time, counts as left alone once it's found with the same contents after the settling time.
- **A file that's read for the first time** settles too, as do the manifest at a start and a file that turns up behind a new folder or link. It waits for what its date leaves of `--settle`: not at all if it's older or missing, and one settling time at most if it's dated in the future. Meanwhile a variant on screen keeps its turn, unless the file changes again. `list` and `show` never wait.
- **A path is polled** with `--poll`, or if it can't be watched. A poll starts every 250 ms, or as soon as the last has ended, and it takes one more to end a save. While there are variants to examine, compile or install, each poll is followed by a rest that's twice as long, though a poll that ends a save may come before the last one's rest. One that was put off is made before `idle` is printed.

### Compiles
- **A compile fails** unless it exits with 0 within `--timeout`, writes a result that isn't empty, and leaves no process running for over a second. Its variant is tried again when its text changes, or at the next start.
- **A compile is stopped** as soon as its variant has another text or leaves the manifest. If the variant has no text, as when an include is missing, the compile runs on until a variant on screen needs its place, and starting it afresh later doesn't count as a recompile. No other compile is stopped to make room, even if it's off screen or its files are being saved.
- **A result or a failure is held** while its variant has no text. It's used if the same text comes back, and dropped if another text comes, the variant leaves the manifest or the watcher exits. Meanwhile the variant counts as failing, `idle` is still printed and `build` still exits.
- A change to a shader's arguments counts as another text in all of these rules. What counts is the command with the words in place, so spreading them over other lines, or moving the last ones from the command to the manifest, compiles nothing.
- `{in}` and `{out}` are filled in once, so they're plain text in a file's or a folder's name.
- A message that several variants share is shown once for each save, and only its first 64 KB. It names a header by its path as it was written, with every `..`. Only `waiting for … to be closed` uses the shortened path, as many includes may share that.
- Unknown names in the visible list are ignored.

### Starting and stopping
- A start compiles only what has changed since the last run. That includes another command line, and a result that was changed or removed by hand.
- An invalid manifest stops a start, but a running watcher carries on with the last valid one. A variant that leaves the manifest keeps its last result.
- The watcher exits with 2 if the compiler can't be started, as when its arguments are too long for Linux, or if the `--out` folder can't be written or another watcher has it.
- It also exits with 2 if a result would replace a source or a link to one. A source is the manifest, or a file that some variant reaches. So the first result to replace a file from elsewhere waits until every variant has been examined. That may outlast 20 settling times, even on screen, as a variant can't be examined while its files keep changing.

### The manifest and the sources
- In every file a line ends with LF, CR LF or CR, and a UTF-8 byte order mark is ignored.
- A zero byte in an `arguments` line makes the manifest invalid, as no program can be given one.
- Two `predefined` values count as the same only if they're written the same, apart from the space around them. So `1` and `01` clash, and so do `1+1` and `1 + 1`.
- An `#undef` doesn't stand in for an `undefined` line, and nor does a switch that's off. So a `GL_` name is refused after either, unless it has that line.
- In a condition, a signed overflow is a mistake, and so are a division by zero, a shift by less than 0 or over 63, and a decimal number from 2^63 up that has no `u`.
- Comments and blank lines aren't active text. They never reach the compiler, so editing one compiles nothing.

### With `--reuse`
- A switch's name can be spelled with any digits, even ones that aren't in the text, as `__LINE__` may supply them. `%:%:`, which is C's other spelling of `##`, counts as `##`.
- **A shared compile** is stopped, or its outcome dropped, only once the rule above says so for every variant that shares it. The watcher first looks for another variant with that text: among all of them, or for 0.2 s if the screen needs the place.
- **A finished result** is kept under `--keep` even if no variant wants it any more. One that's held for a variant with no text counts towards the limit, but stays even over it or with 0, as rule 1 needs. A result goes out of use when the last variant that has it gets another.
- A variant that comes to have a text whose failure is remembered fails with no compile. One that has no text, or is being saved, still remembers its failure.
- Results and failures that are off screen are handed out in the order that they became ready.
- The result of a variant that has left the manifest still counts as installed. So does one that was changed by hand, until the watcher tries to copy it or starts again.
- Adding or dropping `--reuse` changes the text of a variant that has an unused switch, so that variant is built again. A run without it neither adds to the kept results nor removes any.
