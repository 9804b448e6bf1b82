#!/usr/bin/env python3
"""Includes that are written with ../ have to cost about as much as those through a search path."""
import os
import subprocess
from pathlib import Path

from helpers import PROGRAM

SHADERS, HEADERS = int(os.environ.get("SHADERS", 500)), 40


def write(path, text):
    path.parent.mkdir(parents=True, exist_ok=True)
    path.write_text(text)


def write_project(top, is_nested, prefix):
    names = [f"lib{n % 10}/h{n}.h" if is_nested else f"common/h{n}.glsl" for n in range(HEADERS)]
    includes = [f'#include "{prefix}{name}"\n' for name in names]
    for n, name in enumerate(names):
        start = "#pragma once\n" + "".join(includes[max(n - 4, 0):n]) if is_nested else ""
        write(top / name, start + "".join(f"float f{n}_{k}(float x) {{ return x * {k}.0; }}\n" for k in range(100)))
    for n in range(SHADERS):
        write(top / f"s{n}/a.frag", includes[-1] if is_nested else "".join(includes))
    write(top / "m.txt", ("" if prefix else "search .\n") + "".join(f"shader s{n} s{n}/a.frag\n" for n in range(SHADERS)))


def build(top):
    """Returns seconds of CPU time, which other scripts disturb less than the clock, and megabytes."""
    command = [PROGRAM, "build", "m.txt", "-o", "out", "--", "cp", "{in}", "{out}"]
    _, status, usage = os.wait4(subprocess.Popen(command, cwd=top, stdout=subprocess.DEVNULL).pid, 0)
    assert status == 0
    return usage.ru_utime + usage.ru_stime, usage.ru_maxrss / 1024


for shape in ["nested", "plain"]:
    costs, results = [], []
    for top, prefix in [(Path(shape, "searched"), ""), (Path(shape, "climbing"), "../")]:
        write_project(top, shape == "nested", prefix)
        (first, memory), again = build(top), min(build(top)[0] for _ in range(3))
        print(f"{top}: first build {first:.2f} s, nothing to do {again:.2f} s, {memory:.0f} MB", flush=True)
        costs.append((again, memory))
        results.append([(top / f"out/s{n}").read_bytes() for n in [0, SHADERS - 1]])
    assert results[0] == results[1]
    assert all(climbing <= 2 * searched for searched, climbing in zip(*costs)), costs
