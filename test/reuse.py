#!/usr/bin/env python3
"""Watches 2,048 variants with 16 distinct texts under --reuse, and prints how long each save takes."""
import os
import shutil
import time
from pathlib import Path

from helpers import PROGRAM, output, watching

SWITCHES = int(os.environ.get("SWITCHES", 11))
VARIANTS, TEXTS = 2**SWITCHES, 16
CODE = "".join(f"float f{n}(float x) {{ return x * SCALE * {n}.0; }}\n" for n in range(4000))
VISIBLE = "lit" + "".join(f"+S{n}" for n in range(SWITCHES))


def save(word, never=""):
    branches = "".join(f"#ifdef S{n}\nbranch{n}\n#endif\n" for n in range(4))
    Path("lit.frag").write_text(f"{word}\n{CODE}{branches}#if 0\n{never}\n#endif\n")


def compiles():
    return len(Path("compiled").read_text())


save("first")
Path("shaders.txt").write_text("shader lit lit.frag\n" + "".join(f"switch S{n}\n" for n in range(SWITCHES)))
Path("visible").write_text(VISIBLE)
COMPILER = 'echo >> compiled; while [ -e hold ]; do sleep 0.05; done; cksum < "$0" > "$1"; chmod 700 "$1"'
ARGUMENTS = ["shaders.txt", "-o", "out", "--reuse", "-j", "4", "--visible", "visible",
             "--", "sh", "-c", COMPILER, "{in}", "{out}"]
with watching(ARGUMENTS, VARIANTS, VISIBLE) as watcher:
    assert watcher.count_installs("first build") == VARIANTS and compiles() == TEXTS
    first = {path: path.read_text() for path in Path("out").glob("lit*")}
    assert len(set(first.values())) == TEXTS
    assert all(path.lstat().st_nlink == 1 and path.lstat().st_mode == 0o100700 for path in first)

    # Compiles outlast a save that they can't reach, though examining their variants takes a while.
    Path("hold").touch()
    save("second")
    while compiles() < TEXTS + 4:
        time.sleep(0.01)
    save("second", never="unused")
    time.sleep(0.5)
    Path("hold").unlink()
    assert watcher.count_installs("an edit") == VARIANTS and compiles() == 2 * TEXTS

    save("first")
    assert watcher.count_installs("an undo, until the screen", until_visible=True) == 0
    save("third")
    assert watcher.count_installs("a save during that, until the screen", until_visible=True) < VARIANTS // 2
    watcher.count_installs("the rest of that save")
    save("first")
    assert watcher.count_installs("an undo") == VARIANTS and compiles() == 3 * TEXTS
    assert all(path.read_text() == result for path, result in first.items())

    # The installed results are kept again, apart from one that was changed by hand.
    shutil.rmtree("out/.shaderwatch/kept")
    Path("out/lit").write_text("changed by hand")
    save("second")
    assert watcher.count_installs("an edit that's no longer kept") == VARIANTS and compiles() == 4 * TEXTS
    save("first")
    assert watcher.count_installs("its undo") == VARIANTS and compiles() == 4 * TEXTS
    assert all(path.read_text() == result for path, result in first.items())

# No result can replace an unknown file until every variant is examined. The screen is still first.
for path in first:
    path.unlink()
Path("out", VISIBLE).write_text("changed by hand")
assert output(PROGRAM, "build", *ARGUMENTS).startswith(f"installed {VISIBLE}\n") and compiles() == 4 * TEXTS
