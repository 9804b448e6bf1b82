#!/usr/bin/env python3
"""--poll mustn't slow a build down much, even if a poll takes longer than the time between polls."""
import shutil
import subprocess
import time
from pathlib import Path

from helpers import PROGRAM

SLOW_DISK = ["strace", "-f", "--seccomp-bpf", "-o", "/dev/null", "-e", "trace=openat,openat2",
             "-e", "inject=openat,openat2:delay_enter=500"]


def write_project(top, shaders, includes):
    (top / "inc").mkdir(parents=True)
    for n in range(includes):
        (top / f"inc/h{n}").write_text(f"header {n}\n")
    for n in range(shaders):
        (top / f"s{n}").mkdir()
        (top / f"s{n}/a.frag").write_text("".join(f'#include "h{k}"\n' for k in range(includes)))
    (top / "m").write_text("search inc\n" + "".join(f"shader s{n} s{n}/a.frag\n" for n in range(shaders)))


def start(top, launcher, out, *options):
    command = [*launcher, PROGRAM, "build", "m", "-o", out, *options, "--", "cp", "{in}", "{out}"]
    return subprocess.Popen(command, cwd=top, stdout=subprocess.DEVNULL)


# The two run side by side, so that other scripts slow them down alike.
def keeps_up(top, launcher):
    for out in ["watched", "polled"]:
        shutil.rmtree(top / out, ignore_errors=True)
    began = time.monotonic()
    with start(top, launcher, "watched") as watched, start(top, launcher, "polled", "--poll") as polled:
        assert watched.wait() == 0
        without = time.monotonic() - began
        assert polled.wait() == 0
    with_poll = time.monotonic() - began
    print(f"{top}: {without:.1f} s without --poll, and at most {with_poll:.1f} s with it", flush=True)
    return with_poll <= 2 * without


# The machine may still slow down just as the first has ended, so a miss is timed again.
write_project(Path("large"), 3000, 40)
assert any(keeps_up(Path("large"), []) for _ in range(3))
if shutil.which("strace") and subprocess.run([*SLOW_DISK, "true"]).returncode == 0:
    write_project(Path("slow"), 100, 5)
    assert any(keeps_up(Path("slow"), SLOW_DISK) for _ in range(3))
