# Notes

## Open questions
- **Which macros does the compiler define by itself?** The watcher can't ask it. So a name such as `GL_ES`, `VULKAN` or one given by `-D` counts as undefined in a condition, unless the manifest has a `predefined` line for it.
- **Is a comment active text?** We say no. Comments and blank lines never reach the compiler, so editing one compiles nothing.

## Rules that must always hold
1. An edit inside a branch that a variant doesn't take never recompiles that variant.
2. A result built from superseded text is never installed.
3. A failed compile leaves the last working variant in place, and the game never sees half a result.
4. Every variant whose active text changed is rebuilt, even if the change is a new file that hides an older one.
5. No variant that's off screen starts compiling while one that's on screen is waiting to.
