#!/usr/bin/env python3
"""Compares each variant's active text with what the C preprocessor keeps, on generated shaders."""
import random
import re
from pathlib import Path

from helpers import PROGRAM, output, skip_without_cpp

MACROS = ["A", "B", "X", "Y"]
OPERATORS = "|| && == != < <= > >= | ^ & + - *".split()
HEADERS = 4
LITERALS = r""" "/*" "//" "'" "\"" "\\" '"' '\"' '\'' '\\' '/' 'a' """.split()


def expression(depth):
    if depth == 0:
        name = random.choice(MACROS)
        return random.choice([name, name, f"defined {name}", f"defined({name})", "0", "1", "0x2", "011"])
    a, b, c = (expression(random.randrange(depth)) for _ in range(3))
    binary = f"{a} {random.choice(OPERATORS)} {b}"
    return random.choice(
        [binary, binary, f"({binary})", f"!{a}", f"- {a}", f"~{a}", f"{a} ? {b} : {c}",
         f"{a} / 2", f"{a} % 3", f"(({a}) << 1)", f"(({a}) >> 1)"])


def block(depth, first_header):
    """Returns some lines, which include only headers from `first_header` on."""
    lines = []
    for _ in range(random.randrange(1, 5)):
        word, name = f"word{random.randrange(10**6)}", random.choice(MACROS)
        kind = random.randrange(8)
        if kind < 3 and depth > 0:
            lines.append(random.choice([f"#if {expression(3)}", f" # ifdef {name}", f"#ifndef \\\n{name}"]))
            lines += block(depth - 1, first_header)
            for branch in [f"#elif {expression(2)} // why", f"#elif/**/{expression(1)}", "#else"]:
                if random.random() < 0.5:
                    lines += [branch] + block(depth - 1, first_header)
            lines.append("#endif")
        elif kind == 3:
            body = random.choice(["0", "3", "1 + 1", "A", "X - 1", "(Y)"])
            lines += [f"#undef {name}"] + random.choice([[], [f"#define {name} {body}"]])
        elif kind == 4 and first_header < HEADERS:
            header = random.randrange(first_header, HEADERS)
            lines.append(random.choice([f'#include "h{header}"', f"#include <h{header}>"]))
        elif kind == 5:
            literals = random.choice(["", " "]).join(random.choices(LITERALS, k=random.randrange(1, 4)))
            lines.append(f"{word} {literals} /*\n#endif\n*/")
        else:
            lines.append(random.choice([word, f"/*\n#endif\n*/ {word}", f'"/*" {word}', f"// \\\n{word}"]))
    return lines


def write(path, lines):
    """Indents each line with any kind of space, and ends it in any way."""
    path.write_bytes("".join(
        random.choice(["", "", " ", "\t", "\v", "\f"]) + line + random.choice(["\n", "\n", "\r\n", "\r"])
        for line in lines).encode())


def write_project(top):
    for folder in ["src", "first", "second"]:
        (top / folder).mkdir(parents=True)
        for header in range(HEADERS):
            if folder == "second" or random.random() < 0.4:
                # The first line differs in each file, as cpp takes two with the same text for one.
                once = random.choice([[], ["#pragma once"]])
                lines = [f"// {folder} {header}"] + once + block(2, header + 1)
                write(top / folder / f"h{header}", lines)
    write(top / "src/main", block(3, 0) + block(3, 0))
    (top / "m").write_text("search first\nsearch second\nshader s src/main\nswitch A\nswitch B 0 2\n")


skip_without_cpp()
for seed in range(150):
    random.seed(seed)
    top = Path(str(seed))
    write_project(top)
    for variant in output(PROGRAM, "list", "m", cwd=top).split():
        defines = [f"-D{switch}" for switch in variant.split("+")[1:]]
        expected = output("cpp", "-P", "-w", "-Ifirst", "-Isecond", *defines, "src/main", cwd=top)
        found = output(PROGRAM, "show", "m", variant, cwd=top)
        assert re.findall(r"word\d+", found) == re.findall(r"word\d+", expected), (seed, variant)
