#!/usr/bin/env python3
"""Leaving out switches mustn't change what the C preprocessor makes of generated shaders."""
import random
from pathlib import Path

from helpers import PROGRAM, output, skip_without_cpp

PARTS = ["A", "B", "C", "_"]
SWITCHES = ["A", "B", "AB", "BC", "A_C", "CC", "A0", "B1", "C12"]
WORDS = PARTS * 3 + SWITCHES + ["P", "M", "G", "1", "2", "__COUNTER__"]
SPELLINGS = ["-DG=", "-D G=", "--define-macro=G=", "--define-macro G=", "-Wp,-DG=", "-Wp,-DH=0,-D,G=",
             "-Xpreprocessor -DG="]


def term(depth):
    if depth == 0 or random.random() < 0.3:
        return random.choice(WORDS)
    return f"{random.choice(['join', 'expand_and_join'])}({term(0)}, {term(0)})" if depth == 1 else \
        f"expand_and_join({term(depth - 1)}, {term(0)})"


skip_without_cpp()
shortened = 0
for seed in range(600):
    random.seed(seed)
    switches = [(name, random.choice(WORDS)) for name in random.sample(SWITCHES, 7)]
    predefined, arguments = random.choice(WORDS), random.choice(SPELLINGS) + random.choice(WORDS)
    Path("m").write_text(f"predefined P {predefined}\nshader s s\narguments {arguments}\n"
                         + "".join(f"switch {name} {value}\n" for name, value in switches))
    Path("s").write_text(f"#define join(x, y) x {random.choice(['##', '##', '%:%:', '+'])} y\n"
                         f"#define expand_and_join(x, y) join(x, y)\n#define M {term(0)}\n"
                         f"{term(1)} {term(1)} {term(2)} // {term(0)}\n")
    variant = "s" + "".join(f"+{name}={value}" for name, value in switches)
    whole, short = (output(PROGRAM, "show", *flags, "m", variant) for flags in [[], ["--reuse"]])
    expected, found = (output("cpp", "-P", f"-DP={predefined}", *arguments.split(), text=text).split()
                       for text in [whole, short])
    assert found == expected, (seed, short)
    shortened += short != whole
assert shortened > 300, shortened
