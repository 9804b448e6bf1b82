#!/usr/bin/env python3
"""Watches 2,048 variants of some 4,000 lines each, and prints how long each save takes."""
import os
from pathlib import Path

from helpers import watching

SHADERS, SWITCHES, HEADERS = int(os.environ.get("SHADERS", 8)), 8, 20
VARIANTS = SHADERS * 2**SWITCHES


def write_header(number, always="", if_s0="", never=""):
    code = "".join(f"float f{number}_{n}(float x) {{ return x * {n}.0; }}\n" for n in range(200))
    branches = f"#ifdef S0\n{if_s0}\n#elif defined S99\n{never}\n#endif\n"
    Path(f"lib/h{number}").write_text(f"#pragma once\n{code}{always}\n{branches}")


Path("lib").mkdir()
for number in range(HEADERS):
    write_header(number)
manifest = "search mods\nsearch lib\n"
for shader in range(SHADERS):
    Path(f"s{shader}.frag").write_text("".join(f'#include "h{n}"\n' for n in range(HEADERS)))
    manifest += f"shader s{shader} s{shader}.frag\n" + "".join(f"switch S{n}\n" for n in range(SWITCHES))
Path("shaders.txt").write_text(manifest)
visible = f"s{SHADERS - 1}+S0+S7"
Path("visible").write_text(visible)

arguments = ["shaders.txt", "-o", "out", "-j", "4", "--visible", "visible",
             "--", "sh", "-c", 'cksum < "$0" > "$1"', "{in}", "{out}"]
with watching(arguments, VARIANTS, visible) as watcher:
    assert watcher.count_installs("first build") == VARIANTS
    write_header(7, never="float unused;")
    assert watcher.count_installs("a branch that none takes") == 0
    write_header(7, if_s0="float used;")
    assert watcher.count_installs("a branch that half take") == VARIANTS // 2
