#!/usr/bin/env python3
"""Puts generated lines in untaken branches. Just where cpp opens a comment, the watcher has to."""
import random
from pathlib import Path

from helpers import PROGRAM, output, run, skip, skip_without_cpp

PIECES = ["'", "'", '"', "\\", "/*", "/*", "*/", "//", " ", "1", "1", "e", "+", ".", "u8", "$", "é", "<", ">"]
CPP = ["cpp", "-std=gnu2x", "-P", "-w"]


def pieces(but=""):
    return "".join(random.choices([piece for piece in PIECES if piece != but], k=random.randrange(9)))


def line():
    # cpp takes two quotes after a digit for a mistake, even in a branch that it skips.
    prose = pieces().replace("''", "' '").replace("''", "' '")
    name = random.choice([f"<{pieces(but='>')}>", '"' + pieces(but='"') + '"'])
    return random.choice([prose, prose, f"#error {prose}", f"#include {name} {random.choice(['', '/*'])}"])


skip_without_cpp()
if "/*" in run(*CPP, text="1'0 /**/").stdout:
    skip("cpp doesn't know 1'000")

# A comment that's left open swallows the #else.
random.seed(0)
lines = [line() for _ in range(30_000)]
Path("s").write_text("".join(f"#if 0\n{text}\n#else\n{at} /**/\n#endif\n" for at, text in enumerate(lines)))
Path("m").write_text("shader s s\n")
expected, found = set(output(*CPP, "s").split()), set(output(PROGRAM, "show", "m", "s").split())
assert 0 < len(expected) < len(lines)
assert found == expected, sorted((lines[int(at)] for at in found ^ expected), key=len)[:10]
