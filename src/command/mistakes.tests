// The files that the command refuses, and what it says about them.
import server/scenarios { CommandResult, read_file, run_command, write_file }
import ../main { files_in, three_sentences, with_lesson }

// Expects a run to change nothing, and to report just this mistake.
fn expect_mistake(file: Str, mistake: Str) {
  with_lesson(file, () => {
    expect run_command(each("in -o out", "in -o out --answers"))
      == CommandResult { exit_code: 1, stderr: "frames: {mistake}\n" }
    expect files_in("out").is_empty()
  })
}

test "names each line that has a mistake" with scenarios {
  with_lesson("a|b = x\nab = y\nc\u{1b} = z\n", () => {
    stderr = """
      frames: line 2: line 1 divides this sentence differently
      frames: line 3: a card can't show the character U+001B

      """
    expect run_command("in -o out") == CommandResult { exit_code: 1, stderr }
  })
}

test "a mistake in the sentences leaves the old cards" with scenarios {
  with_lesson(three_sentences, () => {
    expect run_command("in -o out").exit_code == 0
    write_file("in", "no translation")
    expect run_command("in -o out").exit_code == 1
    expect read_file("out/card-1.svg") is not none
  })
}

test "a hidden line end doesn't lose a sentence or a topic" with scenarios {
  (file, line, name) = each(
    ("# Animals\u{2028}un ours = a bear\nun loup = a wolf\n", 1, "line separator (U+2028)"),
    (
      "un loup = a wolf\u{2029}Topic: Verbs\nje dors = I sleep\n",
      1,
      "paragraph separator (U+2029)",
    ),
    (
      "Topic: Verbs\nje mange = I eat\u{feff}Topic: Animals\nun loup = a wolf\n",
      2,
      "byte-order mark (U+FEFF)",
    ),
  )
  expect_mistake(
    file,
    "line {line}: this line has a hidden {name}, so begin a new line there instead",
  )
}

test "an equals sign that would be dropped is a mistake" with scenarios {
  extra = `more than one = or tab divides this line (write \= for an equals sign)`
  unspaced =
    `write \= for an equals sign, or put a space on each side of an = that only divides this line`
  (line, problem) = each(
    ("deux et deux =\ttwo and two =", extra),
    ("un sourire\t=)", unspaced),
    ("Meaning: =lu = and", extra),
  )
  expect_mistake("un loup\ta wolf\n{line}\n", "line 2: {problem}")
}

test "a space or an invisible character before a colon doesn't make a sentence" with scenarios {
  (line, stray) = each(
    ("Meaning : loup = wolf", "the space"),
    ("Topic\u{a0}: ᐆᒪᔪᑦ = Animals", "the space"),
    ("Title\t: Animals", "the tab"),
    ("Mean\u{ad}ing  : loup = wolf", "the invisible character U+00AD and the space"),
  )
  expect_mistake(
    "un loup = a wolf\n{line}\n",
    "line 2: take out {stray} before the colon, or write \\: to begin a sentence with that word",
  )
}

test "a title that has a translation isn't put on a card as a sentence" with scenarios {
  file = each(
    "Title: ᐆᒪᔪᑦ = Animals\na b = x\n",
    "Title: ᐆᒪᔪᑦ\tAnimals\na b = x\n",
    "Title:\tAnimals\na b = x\n",
    "TITLE: ᐆᒪᔪᑦ = Animals\nᓂᕆ|ᔪᖓ = I am eating.\n",
  )
  expect_mistake(
    file,
    `line 1: take the = or tab out of this title, or write Title\: to begin a sentence with that word`,
  )
}

test "a second title is a mistake, whatever its capitals" with scenarios {
  expect_mistake(
    "Title: Autumn\nje mange = I eat\nTITLE: Winter\n",
    "line 3: there's already a title",
  )
}

test "a topic with a translation or no name is a mistake, and topics aren't sentences"
    with scenarios {
  (file, problem) = each(
    (
      "ᓂᕆ|ᔪᖓ = I am eating.\nTopic: ᐆᒪᔪᑦ = Animals\nᑐᒃᑐ|ᒥᒃ ᑕᑯ|ᔪᖓ = I see a caribou.\n",
      `line 2: take the = or tab out of this topic, or write Topic\: to begin a sentence with that word`,
    ),
    (
      "Topic: Food\nje mange = I eat\nTopic:  \nje dors = I sleep\n",
      "line 3: expected a name after Topic:",
    ),
    ("Title: Autumn\nTopic: Food\nTopic: Weather\n", "the file has no sentences"),
  )
  expect_mistake(file, problem)
}

test "a sentence that's in two topics is a mistake, with both of its lines" with scenarios {
  expect_mistake(
    "Topic: Food\nje mange = I eat\nTopic: Review\nje mange = I eat\n",
    "line 4: this sentence is also on line 2, outside this topic, and can only be on one card",
  )
}

test "a spelling that's divided in two ways is a mistake, with both of its lines" with scenarios {
  expect_mistake(
    "# Verbs\nᓂᕆ|ᔪᖓ = I am eating.\nᓂᕆᔪᖓ = I eat.\n",
    "line 3: line 2 divides this sentence differently",
  )
}

test "a spelling that only looks like an earlier one is refused" with scenarios {
  (file, line, spelling, first_line) = each(
    ("un café = a coffee\nun cafe\u{301} = a coffee\n", 2, "cafe\u{301}", 1),
    ("je vois = I see\nje\u{a0}vois = I see\n", 2, "je\u{a0}vois", 1),
    (
      "ᓂᕆ|ᔪᖓ = I am eating.\nᓂᕆ|ᔪᑎᑦ = You are eating.\nᐊᓂ|ᔪᖓ = I am going out.\nᐊᓂ|ᔪᑎᑦ\u{200b} = You are going out.\n",
      4,
      "ᔪᑎᑦ\u{200b}",
      2,
    ),
  )
  expect_mistake(
    file,
    "line {line}: \"{spelling}\" looks the same on line {first_line} but is typed differently, so copy it from there",
  )
}

test "a meaning for two pieces, or for a look-alike, is a mistake" with scenarios {
  (file, problem) = each(
    (
      "ᓂᕆ|ᔪᖓ = I am eating.\nMeaning: ᓂᕆ|ᔪᖓ = I eat\n",
      `a meaning is for one word or |part (write Meaning\: to begin a sentence with that word)`,
    ),
    (
      "un café = a coffee\nMeaning: cafe\u{301} = coffee\n",
      "\"cafe\u{301}\" looks the same on line 1 but is typed differently, so copy it from there",
    ),
  )
  expect_mistake(file, "line 2: {problem}")
}
