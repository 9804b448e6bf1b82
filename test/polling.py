#!/usr/bin/env python3
"""--poll mustn't slow a build down much, even if a poll takes longer than the time between polls."""
import os
import shutil
import subprocess
import time
from pathlib import Path

PROGRAM = os.environ["PROGRAM"]
SLOW_DISK = ["strace", "-f", "--seccomp-bpf", "-o", "/dev/null", "-e", "trace=openat,openat2",
             "-e", "inject=openat,openat2:delay_enter=500"]


def write_project(top, shaders, includes):
    (top / "inc").mkdir(parents=True)
    for n in range(includes):
        (top / f"inc/h{n}").write_text(f"header {n}\n")
    for n in range(shaders):
        (top / f"s{n}").mkdir()
        (top / f"s{n}/a.frag").write_text("".join(f'#include "h{k}"\n' for k in range(includes)))
    (top / "m").write_text("search inc\n" + "".join(f"shader s{n} s{n}/a.frag\n" for n in range(shaders)))


def start(top, launcher, out, *options):
    command = [*launcher, PROGRAM, "build", "m", "-o", out, *options, "--", "cp", "{in}", "{out}"]
    return subprocess.Popen(command, cwd=top, stdout=subprocess.DEVNULL)


# The two run side by side, so that other scripts slow them down alike.
def compare(top, launcher):
    began = time.monotonic()
    with start(top, launcher, "watched") as watched, start(top, launcher, "polled", "--poll") as polled:
        assert watched.wait() == 0
        without = time.monotonic() - began
        assert polled.wait() == 0
    with_poll = time.monotonic() - began
    print(f"{top}: {without:.1f} s without --poll, and at most {with_poll:.1f} s with it", flush=True)
    assert with_poll <= 2 * without


write_project(Path("large"), 3000, 40)
compare(Path("large"), [])
if shutil.which("strace") and subprocess.run([*SLOW_DISK, "true"]).returncode == 0:
    write_project(Path("slow"), 100, 5)
    compare(Path("slow"), SLOW_DISK)
