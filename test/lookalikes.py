#!/usr/bin/env python3
"""Compares the lines that are refused as look-alikes with a plain model, on Python's own Unicode."""
import os
import pathlib
import random
import re
import subprocess
import unicodedata

LETTERS = ["e", "e", "E", "é", "e\u0301", "\u0301", "\u0323", "ᐃ"]
SPACES = [" ", "\u00a0", "\u2003", "\u3000"]
INVISIBLE = ["\u00ad", "\u034f", "\u200b", "\u200e", "\ufe0f"]


def appearance(spelling):
    shown = "".join(character for character in spelling if character not in INVISIBLE)
    return unicodedata.normalize("NFC", " ".join(shown.split()))


def first_like(spelling, seen):
    return next(each for each in seen if appearance(each[0]) == appearance(spelling))


def spelled(sentence):
    return "".join(mark.strip("|") + piece for mark, piece in sentence)[1:]


def lookalikes(seen):
    mistakes = {}
    for spelling, line in seen:
        first, first_line = first_like(spelling, seen)
        if first != spelling:
            mistakes.setdefault(line, first_line)
    return mistakes


def expected(sentences):
    """Gives each line that has a look-alike, with the line of the first spelling."""
    lines = list(enumerate(sentences, 1))
    pieces = [(piece, line) for line, sentence in lines for _, piece in sentence]
    mistakes = lookalikes(pieces)
    wholes = [(spelled(sentence), line) for line, sentence in lines if line not in mistakes]
    return mistakes | lookalikes(wholes)


def refused(sentences):
    typed = ["".join(mark + piece.replace(" ", "\\ ") for mark, piece in each) for each in sentences]
    pathlib.Path("in").write_text("".join(f"{line} = x\n" for line in typed), encoding="utf-8")
    run = subprocess.run([os.environ["PROGRAM"], "in", "-o", "cards"], capture_output=True, text=True)
    assert run.returncode == (1 if run.stderr else 0), run
    found = re.findall(r"line (\d+): .* looks the same on line (\d+)", run.stderr)
    return {int(line): int(first_line) for line, first_line in found}


def random_sentence(rng):
    def stray():
        return rng.choice(SPACES + INVISIBLE) if rng.random() < 0.08 else ""

    def piece():
        return "".join(stray() + rng.choice(LETTERS) + stray() for _ in range(rng.randint(1, 2)))

    return [(" ", piece())] + [(rng.choice(" |"), piece()) for _ in range(rng.randint(0, 1))]


for seed in range(400):
    rng = random.Random(seed)
    sentences = [random_sentence(rng) for _ in range(rng.choice([3, 10, 60]))]
    assert refused(sentences) == expected(sentences), seed

# However long a spelling is, its message isn't cut off before the line's number.
assert refused([[(" ", "é" * 3000)], [(" ", "e\u0301" * 3000)]]) == {2: 1}
