#!/usr/bin/env python3
"""Has Chromium lay out cards in a real font, and checks that everything keeps to its own place.

The program only estimates how wide text is, so its own numbers can't show this.
"""
import collections
import itertools
import json
import os
import pathlib
import random
import re
import shutil
import subprocess
import sys
import unicodedata
import urllib.parse

# Gives the rectangles of each card's parts, in the card's own units.
MEASURE = """
const cards = [...document.querySelectorAll("svg")].map(svg => {
  const whole = svg.getBoundingClientRect(), scale = svg.viewBox.baseVal.width / whole.width;
  const area = element => {
    const { left, top, right, bottom } = element.getBoundingClientRect();
    const edges = [left - whole.left, top - whole.top, right - whole.left, bottom - whole.top];
    return { text: element.textContent.slice(0, 40), edges: edges.map(edge => edge * scale) };
  };
  const all = (selector, within = svg) => [...within.querySelectorAll(selector)].map(area);
  const [border, badge] = all(":scope > rect");
  return {
    border, badge,
    count: all(".count"), titles: all(".title"), topics: all(".topic"),
    parts: all(".title, .topic, .card_number, .frame, :scope > path, .example, .translation, .rule, .key > *"),
    boxes: [...svg.querySelectorAll(".box")].map(box => [all("rect", box)[0], all("text", box)]),
  };
});
document.body.textContent = encodeURIComponent(JSON.stringify(cards));
"""


def measured(lessons):
    svgs = []
    for at, lesson in enumerate(lessons):
        pathlib.Path("in").write_text(lesson, encoding="utf-8")
        command = [os.environ["PROGRAM"], "in", "-o", f"cards{at}", "--rows", "20", "--examples", "20"]
        subprocess.run(command, check=True, stdout=subprocess.DEVNULL)
        svgs += [path.read_text(encoding="utf-8") for path in pathlib.Path(f"cards{at}").iterdir()]

    style = "svg { font-family: 'DejaVu Sans'; text-rendering: geometricPrecision }"
    page = f"<meta charset=utf-8><style>{style}</style><body>{''.join(svgs)}<script>{MEASURE}</script>"
    pathlib.Path("page.html").write_text(page, encoding="utf-8")
    command = ["chromium", "--headless", "--no-sandbox", "--user-data-dir=profile", "--dump-dom", "page.html"]
    printed = subprocess.run(command, check=True, capture_output=True, text=True, timeout=120).stdout
    cards = json.loads(urllib.parse.unquote(re.search("<body>(.*)</body>", printed, re.S)[1]))
    assert len(cards) == len(svgs)
    return cards


def is_inside(inner, outer):
    (left, top, right, bottom), edges = inner["edges"], outer["edges"]
    return edges[0] <= left and edges[1] <= top and right <= edges[2] and bottom <= edges[3]


def overlaps(one, other):
    a, b = one["edges"], other["edges"]
    return a[0] < b[2] and b[0] < a[2] and a[1] < b[3] and b[1] < a[3]


def faults(card):
    parts = card["parts"] + [card["badge"]]
    for outer, inners in [(card["border"], parts), (card["badge"], card["count"])] + card["boxes"]:
        assert inners
        yield from (f"{inner['text']!r} sticks out" for inner in inners if not is_inside(inner, outer))
    for group in [parts] + [pieces for _, pieces in card["boxes"]]:
        for one, other in itertools.combinations(group, 2):
            if overlaps(one, other):
                yield f"{one['text']!r} runs into {other['text']!r}"
    for title, topic in itertools.product(card["titles"], card["topics"]):
        if topic["edges"][1] < title["edges"][3]:
            yield f"{topic['text']!r} isn't under the title"


def characters_of_font():
    command = ["fc-list", "--format=%{charset} ", "DejaVu Sans:style=Book"]
    spans = [span.split("-") for span in subprocess.check_output(command, text=True).split()]
    codes = {code for span in spans for code in range(int(span[0], 16), int(span[-1], 16) + 1)}
    return [chr(code) for code in sorted(codes) if chr(code).isprintable() and code != 0x20]


def on_a_letter(character):
    """Gives an accent a letter to sit on. N'Ko's tone marks only sit on N'Ko letters."""
    if unicodedata.category(character)[0] != "M":
        return character
    return ("\u07ca" if unicodedata.name(character).startswith("NKO") else "e") + character


def kept_apart(letters):
    """Deals out letters that look alike to different lists, since one lesson can't have both."""
    alike = collections.defaultdict(list)
    for letter in letters:
        visible = re.sub("[\u034f\ufe00-\ufe0f]", "", letter)
        alike[unicodedata.normalize("NFC", visible)].append(letter)
    return [list(filter(None, each)) for each in itertools.zip_longest(*alike.values())]


def repeated(letters):
    """A long run of one character uses up the padding that could hide a low estimate of its width."""
    words = [re.sub(r"([|=#\\])", r"\\\1", letter * 12) for letter in letters]
    return "".join(f"{word} x{at} = x\n" for at, word in enumerate(words))


def repeated_in_meanings(letters):
    words = [re.sub(r"([=\\])", r"\\\1", letter * 20) for letter in letters]
    return "".join(f"Meaning: {at} = {word} {word}\n{at} x{at} = x\n" for at, word in enumerate(words))


def repeated_in_topics(letters):
    words = [re.sub(r"([=\\])", r"\\\1", letter * 60) for letter in letters]
    return "".join(f"Topic: {' '.join(words[at:at + 20])}\n{at} = x\n" for at in range(0, len(words), 20))


def random_lesson(rng, meaning_count=0, has_topic=False):
    words = ["I", "sœur", "WWW", "ᙱᖏᑦ", "ᑕᑯ", "ᖃᐅᔨᓴᖅᑕᐅᓯᒪᙱᑦᑐᖅ"]

    def phrase(most_words):
        return " ".join(rng.choices(words, k=rng.randint(1, most_words)))

    lines = [f"{phrase(5)} = {phrase(rng.choice([2, 40]))}\n" for _ in range(rng.randint(1, 15))]
    lines += [f"Meaning: {phrase(1)} = {phrase(8)}\n" for _ in range(meaning_count)]
    title = f"Title: {phrase(12)}\n"
    return title + (f"Topic: {phrase(12)}\n" if has_topic else "") + "".join(lines)


if not (shutil.which("chromium") and shutil.which("fc-list") and characters_of_font()):
    pathlib.Path(os.environ["SKIP_FILE"]).write_text("it needs Chromium and DejaVu Sans")
    sys.exit()

long_word, long_text = "ᖃᐅᔨᓴᖅᑕᐅᓯᒪᙱᑦᑐᖅ" * 8, "Who will mow my WARM meadow? " * 12
lessons = [
    "a = b",
    f"Title: {long_text}\n{long_text} = {long_text}",
    f"Title: {long_word}\na|b = c",
    f"{long_word} a = {long_word}\nb a = {long_text}",
    "".join(f"ᓂᕆ{n}|ᔪᖓ = {long_text}\nᓂᕆ{n}|ᔪᖓ = again\n" for n in range(20)),
    "".join(" ".join(each) + " = x\n" for each in itertools.product("0123456789", repeat=5)),
    f"{'ᖃᖓᑕ|' * 14}ᑐᖓ = {long_text}\n{'a ' * 11}= {long_text}",
    "".join(f"a{n} {'caribou ' * 20}z{n} = {long_text}\n" for n in range(20)),
    *map(repeated, kept_apart(map(on_a_letter, characters_of_font()))),
    f"Meaning: a = {long_word}\nMeaning: |b = {long_text}\na|b = x\na|c = x\nd|b = x",
    repeated_in_meanings(map(on_a_letter, characters_of_font())),
    f"Topic: {long_word}\na = b\nTopic: {long_text}\nc = d\nTopic: Égypte\n{long_text} = e",
    f"Title: {long_word}\nTopic: {long_text}\na = b",
    f"Title: {long_text}\nTopic: {long_word}\na = b",
    repeated_in_topics(map(on_a_letter, characters_of_font())),
] + [random_lesson(random.Random(seed), count) for seed in range(60) for count in (0, 6)]
lessons += [random_lesson(random.Random(seed), has_topic=True) for seed in range(30)]
found = [fault for card in measured(lessons) for fault in faults(card)]
assert not found, "\n".join(found)
