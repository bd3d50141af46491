#!/usr/bin/env python3
"""Gives the built program large collections, and reads its cards back with a real XML parser."""
import collections
import itertools
import os
import pathlib
import random
import re
import subprocess
import xml.etree.ElementTree as ElementTree

SVG = "{http://www.w3.org/2000/svg}"


def of_class(root, name):
    return [element for element in root.iter() if element.get("class") == name]


def numbers(text):
    return [int(number) for number in re.findall(r"-?\d+", text)]


def readable(frame):
    """Follows every line from the start sign to a stop sign, by its coordinates alone."""
    steps = collections.defaultdict(list)
    for line in of_class(frame, "line"):
        x, y, *_, end_y, end_x = numbers(line.get("d"))
        steps[x, y].append(("", (end_x, end_y)))
    for box in of_class(frame, "box"):
        rect = box.find(SVG + "rect")
        x, y, width, height = (int(rect.get(name)) for name in ("x", "y", "width", "height"))
        middle = y + height // 2
        space = "" if of_class(box, "knob") else " "
        for text in box.iter(SVG + "text"):
            steps[x, middle].append((space + text.text, (x + width, middle)))
    stops = {tuple(numbers(stop.get("transform"))) for stop in of_class(frame, "stop")}

    [start] = of_class(frame, "start")
    waiting = [("", tuple(numbers(start.get("transform"))))]
    while waiting:
        so_far, point = waiting.pop()
        assert point in stops or steps[point], "a line ends without a stop"
        if point in stops:
            yield so_far[1:]
        waiting += [(so_far + text, end) for text, end in steps[point]]


def check(name, lines):
    meanings = {line.replace("|", ""): f"<{name}> {at}" for at, line in enumerate(lines)}
    file = "".join(f"{line} = {meanings[line.replace('|', '')]}\n" for line in lines)
    pathlib.Path(name).write_text(file, encoding="utf-8")

    # The folder is the same each time, so a card that was left behind would show up.
    printed = subprocess.check_output([os.environ["PROGRAM"], name, "-o", "cards"], text=True).splitlines()
    found = []
    for path in pathlib.Path("cards").iterdir():
        card = ElementTree.parse(path).getroot()
        sentences = list(readable(of_class(card, "frame")[0]))
        count = of_class(card, "count")[0].text
        assert int(count.split()[0].replace(",", "")) == len(sentences), path
        assert f"{path.name}: {count}" in printed, path
        found += sentences

        shown = [element for element in card.iter() if element.get("class") in ("example", "translation")]
        runs = [" ".join(row.text for row in run) for _, run in itertools.groupby(shown, lambda e: e.get("class"))]
        assert len(runs) == 2 * min(3, len(sentences)), path
        for example, translation in zip(runs[::2], runs[1::2]):
            assert example in sentences and translation == meanings[example], path

    assert sorted(found) == sorted(meanings), name


rng = random.Random(1)
words = ["ᓂᕆ", "ᐱᓱᒃ", "ᑕᑯ", "ᙱ", "ᐄ", "ᐃ\u0307", "è", "e\u0301", "<&>", "'a\"", "a\u00a0b", "😀"]
endings = ["", "", "|ᔪᖓ", "|ᓚᐅᖅ|ᑐᖓ"]


def random_sentence(length):
    return " ".join(rng.choice(words) + rng.choice(endings) for _ in range(length))


check("tangle", [random_sentence(rng.randint(1, 4)) for _ in range(2000)])
check("holes", [" ".join(each) for each in itertools.product(words[:7], repeat=4) if rng.random() < 0.9])
check("grid", [" ".join(each) for each in itertools.product(words[:10], repeat=5)])
check("long", [random_sentence(500)])
check("mixed", [random_sentence(rng.randint(1, 12)) for _ in range(300)])
