#!/usr/bin/env python3
"""Watches 2,048 variants with 16 distinct texts under --reuse, and prints how long each save takes."""
import os
import shutil
import signal
import subprocess
import time
from pathlib import Path

SWITCHES = int(os.environ.get("SWITCHES", 11))
VARIANTS, TEXTS = 2**SWITCHES, 16
CODE = "".join(f"float f{n}(float x) {{ return x * SCALE * {n}.0; }}\n" for n in range(4000))
VISIBLE = "lit" + "".join(f"+S{n}" for n in range(SWITCHES))


def save(word, never=""):
    branches = "".join(f"#ifdef S{n}\nbranch{n}\n#endif\n" for n in range(4))
    Path("lit.frag").write_text(f"{word}\n{CODE}{branches}#if 0\n{never}\n#endif\n")


def count_installs(step, last=f"idle: {VARIANTS} up to date, 0 failing"):
    start, installs = time.monotonic(), 0
    for line in watcher.stdout:
        if line == f"{last}\n":
            print(f"{step}: {installs} installed in {time.monotonic() - start:.2f} s")
            return installs
        assert line.startswith("installed"), line
        installs += 1
    raise SystemExit("the watcher has quit")


def compiles():
    return len(Path("compiled").read_text())


def give_up(*_):
    raise SystemExit("timed out")


save("first")
Path("shaders.txt").write_text("shader lit lit.frag\n" + "".join(f"switch S{n}\n" for n in range(SWITCHES)))
Path("visible").write_text(VISIBLE)
COMPILER = 'echo >> compiled; while [ -e hold ]; do sleep 0.05; done; cksum < "$0" > "$1"; chmod 700 "$1"'
ARGUMENTS = ["shaders.txt", "-o", "out", "--reuse", "-j", "4", "--visible", "visible",
             "--", "sh", "-c", COMPILER, "{in}", "{out}"]
watcher = subprocess.Popen([os.environ["PROGRAM"], "watch", *ARGUMENTS], stdout=subprocess.PIPE, text=True)
signal.signal(signal.SIGALRM, give_up)
signal.alarm(600)
try:
    assert count_installs("first build") == VARIANTS and compiles() == TEXTS
    first = {path: path.read_text() for path in Path("out").glob("lit*")}
    assert len(set(first.values())) == TEXTS
    assert all(path.lstat().st_nlink == 1 and path.lstat().st_mode == 0o100700 for path in first)

    # Compiles outlast a save that they can't reach, though examining their variants takes a while.
    Path("hold").touch()
    save("second")
    while compiles() < TEXTS + 4:
        time.sleep(0.01)
    save("second", never="unused")
    time.sleep(0.5)
    Path("hold").unlink()
    assert count_installs("an edit") == VARIANTS and compiles() == 2 * TEXTS

    save("first")
    assert count_installs("an undo, until the screen", last=f"installed {VISIBLE}") == 0
    save("third")
    assert count_installs("a save during that, until the screen", last=f"installed {VISIBLE}") < VARIANTS // 2
    count_installs("the rest of that save")
    save("first")
    assert count_installs("an undo") == VARIANTS and compiles() == 3 * TEXTS
    assert all(path.read_text() == result for path, result in first.items())

    # The installed results are kept again, apart from one that was changed by hand.
    shutil.rmtree("out/.shaderwatch/kept")
    Path("out/lit").write_text("changed by hand")
    save("second")
    assert count_installs("an edit that's no longer kept") == VARIANTS and compiles() == 4 * TEXTS
    save("first")
    assert count_installs("its undo") == VARIANTS and compiles() == 4 * TEXTS
    assert all(path.read_text() == result for path, result in first.items())
    status = Path(f"/proc/{watcher.pid}/status").read_text().splitlines()
    print(*(line for line in status if line.startswith("VmHWM")))
finally:
    watcher.terminate()
    watcher.wait()

# No result can replace an unknown file until every variant is examined. The screen is still first.
for path in first:
    path.unlink()
Path("out", VISIBLE).write_text("changed by hand")
built = subprocess.run([os.environ["PROGRAM"], "build", *ARGUMENTS], check=True, stdout=subprocess.PIPE, text=True)
assert built.stdout.startswith(f"installed {VISIBLE}\n") and compiles() == 4 * TEXTS
