#!/usr/bin/env python3
"""Compares the value and type of generated conditions with the C preprocessor's, on 64 bits."""
import random
import re
from pathlib import Path

from helpers import PROGRAM, run, skip_without_cpp

VALUES = [0, 1, 2, 7, 2**31, 2**32 - 1, 2**62, 2**63 - 1, 2**63, 2**64 - 2, 2**64 - 1]
OPERATORS = "|| && == != < <= > >= | ^ & + - * / %".split()


def literal():
    value = random.choice(VALUES[:4] + VALUES)
    suffix = random.choice(["", "", "", "L", "ll", "u", "U", "ul", "LLU"])
    # A decimal number this large has no type in C, unless its suffix makes it unsigned.
    may_be_decimal = value < 2**63 or "u" in suffix.lower()
    return random.choice([f"0x{value:X}", f"0{value:o}"] + [f"{value}"] * may_be_decimal) + suffix


def expression(depth, is_whole=False):
    if depth == 0:
        return random.choice([literal()] * 8 + ["NOTHING", "defined NOTHING"])
    a, b, c = (expression(random.randrange(depth)) for _ in range(3))
    operator = random.choice(OPERATORS)
    # GCC gives a division by zero that's passed over the type of its left side, and C doesn't.
    right = f"({b} ? {b} : 1)" if operator in "/%" and not is_whole else b
    binary = f"({a} {operator} {right})"
    count = random.choice(["0", "1", "31", "62"]) + random.choice(["", "u"])
    return random.choice(
        [binary] * 6 + [f"{random.choice('+-~!')} {a}"] * 2
        + [f"({a} ? {b} : {c})", f"({a} << {count})", f"({a} >> {count})"])


def probes(condition):
    """Returns lines that print each of its bits that's set, and whether it's signed."""
    tests = [(f"({condition}) >> {bit} & 1", f"bit{bit}") for bit in range(64)]
    tests.append((f"(1 ? -1 : ({condition})) < 0", "signed"))
    return "".join(f"#if {test}\n{word}\n#endif\n" for test, word in tests)


skip_without_cpp()
random.seed(0)
Path("m").write_text("shader s s\n")
refusals = 0
for _ in range(1500):
    condition = expression(3, is_whole=True)
    Path("s").write_text(probes(condition))
    expected, found = run("cpp", "-P", "s"), run(PROGRAM, "show", "m", "s")
    if re.search("overflow|division by zero", expected.stderr):
        assert found.returncode == 1 and "is out of range" in found.stderr, condition
        refusals += 1
    else:
        assert found.returncode == 0, (condition, found.stderr)
        assert found.stdout.split() == expected.stdout.split(), condition

assert 0 < refusals < 750, refusals
