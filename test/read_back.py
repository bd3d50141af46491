#!/usr/bin/env python3
"""Gives the built program large collections, and reads its cards and key back with a real XML parser."""
import collections
import itertools
import os
import pathlib
import random
import re
import subprocess
import xml.etree.ElementTree as ElementTree

SVG = "{http://www.w3.org/2000/svg}"


def of_class(root, name):
    return [element for element in root.iter() if element.get("class") == name]


def numbers(text):
    return [int(number) for number in re.findall(r"-?\d+", text)]


def labels(box):
    """Gives each piece in a box, with the rows of meaning that are between it and the next."""
    found = []
    for text in sorted(box.iter(SVG + "text"), key=lambda text: int(text.get("y"))):
        if text.get("class") == "meaning":
            found[-1][1].append(text.text)
        else:
            found.append((text.text, []))
    return found


def readable(frame):
    """Follows every line from the start sign to a stop sign, by its coordinates alone."""
    steps = collections.defaultdict(list)
    for line in of_class(frame, "line"):
        x, y, *_, end_y, end_x = numbers(line.get("d"))
        steps[x, y].append(("", (end_x, end_y)))
    for box in of_class(frame, "box"):
        rect = box.find(SVG + "rect")
        x, y, width, height = (int(rect.get(name)) for name in ("x", "y", "width", "height"))
        middle = y + height // 2
        space = "" if of_class(box, "knob") else " "
        for text, _ in labels(box):
            steps[x, middle].append((space + text, (x + width, middle)))
    stops = {tuple(numbers(stop.get("transform"))) for stop in of_class(frame, "stop")}

    [start] = of_class(frame, "start")
    waiting = [("", tuple(numbers(start.get("transform"))))]
    while waiting:
        so_far, point = waiting.pop()
        assert point in stops or steps[point], "a line ends without a stop"
        if point in stops:
            yield so_far[1:]
        waiting += [(so_far + text, end) for text, end in steps[point]]


def sections_of(key):
    return [ElementTree.fromstring(section) for section in re.findall("<section>.*?</section>", key, re.S)]


def check(name, lines, meanings={}, topics={}):
    """`topics` gives the topic of each line that has one. Those lines have to come last."""
    translations = {line.replace("|", ""): f"<{name}> {at}" for at, line in enumerate(lines)}
    topic_of = {line.replace("|", ""): topics.get(line) for line in lines}
    file = ""
    for topic, run in itertools.groupby(lines, topics.get):
        file += f"Topic: {topic}\n" if topic else ""
        file += "".join(f"{line} = {translations[line.replace('|', '')]}\n" for line in run)
    file += "".join(f"Meaning: {piece} = {meaning}\n" for piece, meaning in meanings.items())
    pathlib.Path(name).write_text(file, encoding="utf-8")

    # The folder is the same each time, so a card that was left behind would show up.
    command = [os.environ["PROGRAM"], name, "-o", "cards", "--answers"]
    printed = subprocess.check_output(command, text=True).splitlines()
    key_path, *paths = sorted(pathlib.Path("cards").iterdir())
    found, card_topics = [], []
    for path, section in zip(paths, sections_of(key_path.read_text(encoding="utf-8")), strict=True):
        card = ElementTree.parse(path).getroot()
        sentences = list(readable(of_class(card, "frame")[0]))
        count = of_class(card, "count")[0].text
        assert int(count.split()[0].replace(",", "")) == len(sentences), path
        found += sentences

        topic = " ".join(row.text for row in of_class(card, "topic")) or None
        assert all(topic_of[each] == topic for each in sentences), path
        assert f"{path.name}: {count}" + (f" ({topic})" if topic else "") in printed, path
        card_topics.append(topic)

        headings = ([topic] if topic else []) + [f"{of_class(card, 'card_number')[0].text} · {count}"]
        assert [each.text for each in section.iter("h2")] == headings, path
        listed = [(row[0].text, [each.text for each in row[1]]) for row in section.iter("tr")]
        assert sorted(listed) == sorted((each, [translations[each]]) for each in sentences), path

        for box in of_class(card, "box"):
            bar = "|" if of_class(box, "knob") else ""
            for piece, rows in labels(box):
                assert " ".join(rows) == meanings.get(bar + piece, ""), path

        shown = [element for element in card.iter() if element.get("class") in ("example", "translation")]
        runs = [" ".join(row.text for row in run) for _, run in itertools.groupby(shown, lambda e: e.get("class"))]
        assert len(runs) == 2 * min(3, len(sentences)), path
        for example, translation in zip(runs[::2], runs[1::2]):
            assert example in sentences and translation == translations[example], path

    assert sorted(found) == sorted(translations), name
    assert [topic for topic, _ in itertools.groupby(card_topics)] == list(dict.fromkeys(topic_of.values())), name


rng = random.Random(1)
words = ["ᓂᕆ", "ᐱᓱᒃ", "ᑕᑯ", "ᙱ", "ᐄ", "ᐃ\u0307", "è", "e\u0301", "<&>", "'a\"", "a\u00a0b", "😀"]
endings = ["", "", "|ᔪᖓ", "|ᓚᐅᖅ|ᑐᖓ"]


def random_sentence(length):
    return " ".join(rng.choice(words) + rng.choice(endings) for _ in range(length))


check("tangle", [random_sentence(rng.randint(1, 4)) for _ in range(2000)])
check("holes", [" ".join(each) for each in itertools.product(words[:7], repeat=4) if rng.random() < 0.9])
check("grid", [" ".join(each) for each in itertools.product(words[:10], repeat=5)])
check("long", [random_sentence(500)])
check("mixed", [random_sentence(rng.randint(1, 12)) for _ in range(300)])

meanings = {piece: "a  <meaning> " * at + piece for at, piece in enumerate(words[3:] + ["|ᔪᖓ", "ᑐᖓ"])}
check("meanings", [random_sentence(rng.randint(1, 4)) for _ in range(2000)], meanings)

lines = list(dict.fromkeys(random_sentence(rng.choice([1, 2, 3, 4, 11])) for _ in range(2000)))
names = [f"{word}  <{'topic ' * at}>" for at, word in enumerate(words)]
check("topics", lines, meanings, {line: rng.choice(names) for line in lines[100:]})

lines = [" ".join(each) for each in itertools.product(words[:10], repeat=5)]
check("many topics", lines, topics={line: f"Week {at // 100}" for at, line in enumerate(lines)})
