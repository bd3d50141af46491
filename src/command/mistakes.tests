// The files that the command refuses, and what it says about them.
import server/scenarios { CommandResult, read_file, run_command, write_file }
import ../main { files_in, three_sentences, with_lesson }

// Expects a run to change nothing, and to report just this mistake.
fn expect_mistake(file: Str, mistake: Str) {
  with_lesson(file, () => {
    expect run_command("in -o out") == CommandResult { exit_code: 1, stderr: "frames: {mistake}\n" }
    expect files_in("out").is_empty()
  })
}

test "names each line that has a mistake" with scenarios {
  with_lesson("a|b = x\nab = y\nc\u{1b} = z\n", () => {
    stderr = """
      frames: line 2: line 1 divides this sentence differently
      frames: line 3: a card can't show the character U+001B

      """
    expect run_command("in -o out") == CommandResult { exit_code: 1, stderr }
  })
}

test "a mistake in the sentences leaves the old cards" with scenarios {
  with_lesson(three_sentences, () => {
    expect run_command("in -o out").exit_code == 0
    write_file("in", "no translation")
    expect run_command("in -o out").exit_code == 1
    expect read_file("out/card-1.svg") is not none
  })
}

test "a hidden line end doesn't lose a sentence or a topic" with scenarios {
  (file, line, name) = each(
    ("# Animals\u{2028}un ours = a bear\nun loup = a wolf\n", 1, "line separator (U+2028)"),
    (
      "un loup = a wolf\u{2029}Topic: Verbs\nje dors = I sleep\n",
      1,
      "paragraph separator (U+2029)",
    ),
    (
      "Topic: Verbs\nje mange = I eat\u{feff}Topic: Animals\nun loup = a wolf\n",
      2,
      "byte-order mark (U+FEFF)",
    ),
  )
  expect_mistake(
    file,
    "line {line}: this line has a hidden {name}, so begin a new line there instead",
  )
}

test "an equals sign that would be dropped is a mistake" with scenarios {
  line = each("deux et deux =\ttwo and two =", "un sourire\t=)", "Meaning: =lu = and")
  with_lesson("un loup\ta wolf\n{line}\n", () => {
    result = run_command("in -o out")
    expect result.exit_code == 1 and result.stdout == "" and files_in("out").is_empty()
    expect result.stderr.starts_with("frames: line 2: ") and result.stderr.contains(`\=`)
  })
}

test "a space or an invisible character before a colon doesn't make a sentence" with scenarios {
  (line, stray) = each(
    ("Meaning : loup = wolf", "the space"),
    ("Topic\u{a0}: ᐆᒪᔪᑦ = Animals", "the space"),
    ("Title\t: Animals", "the tab"),
    ("Mean\u{ad}ing  : loup = wolf", "the invisible character U+00AD and the space"),
  )
  expect_mistake(
    "un loup = a wolf\n{line}\n",
    "line 2: take out {stray} before the colon, or write \\: to begin a sentence with that word",
  )
}

test "a title that has a translation isn't put on a card as a sentence" with scenarios {
  title = each("Title: ᐆᒪᔪᑦ = Animals", "Title: ᐆᒪᔪᑦ\tAnimals", "Title:\tAnimals")
  with_lesson("{title}\na b = x\n", () => {
    expect run_command("in -o out").exit_code == 1
    expect read_file("out/card-1.svg") is none
  })
}

test "a title in capitals isn't put on a card as a sentence" with scenarios {
  with_lesson("TITLE: ᐆᒪᔪᑦ = Animals\nᓂᕆ|ᔪᖓ = I am eating.\n", () => {
    result = run_command("in -o out")
    expect result.exit_code == 1 and result.stdout == "" and result.stderr.contains("line 1")
  })
}

test "a topic with a translation or no name is a mistake, and topics aren't sentences"
    with scenarios {
  (file, problem) = each(
    (
      "ᓂᕆ|ᔪᖓ = I am eating.\nTopic: ᐆᒪᔪᑦ = Animals\nᑐᒃᑐ|ᒥᒃ ᑕᑯ|ᔪᖓ = I see a caribou.\n",
      `line 2: take the = or tab out of this topic, or write Topic\: to begin a sentence with that word`,
    ),
    (
      "Topic: Food\nje mange = I eat\nTopic:  \nje dors = I sleep\n",
      "line 3: expected a name after Topic:",
    ),
    ("Title: Autumn\nTopic: Food\nTopic: Weather\n", "the file has no sentences"),
  )
  with_lesson(file, () => {
    expect run_command("in -o out") == CommandResult { exit_code: 1, stderr: "frames: {problem}\n" }
    expect files_in("out").is_empty()
  })
}

test "a sentence that's in two topics is a mistake, with both of its lines" with scenarios {
  with_lesson("Topic: Food\nje mange = I eat\nTopic: Review\nje mange = I eat\n", () => {
    stderr = "frames: line 4: this sentence is also on line 2, outside this topic, and can only be on one card\n"
    expect run_command("in -o out") == CommandResult { exit_code: 1, stderr }
    expect files_in("out").is_empty()
  })
}

test "a spelling that only looks like an earlier one is refused" with scenarios {
  (file, line, spelling, first_line) = each(
    ("un café = a coffee\nun cafe\u{301} = a coffee\n", 2, "cafe\u{301}", 1),
    ("je vois = I see\nje\u{a0}vois = I see\n", 2, "je\u{a0}vois", 1),
    (
      "ᓂᕆ|ᔪᖓ = I am eating.\nᓂᕆ|ᔪᑎᑦ = You are eating.\nᐊᓂ|ᔪᖓ = I am going out.\nᐊᓂ|ᔪᑎᑦ\u{200b} = You are going out.\n",
      4,
      "ᔪᑎᑦ",
      2,
    ),
  )
  with_lesson(file, () => {
    result = run_command("in -o out")
    expect result.exit_code == 1 and result.stdout == "" and files_in("out").is_empty()
    [message] = result.stderr.lines() else panic("there should be one mistake")
    expect message.starts_with("frames: line {line}: ")
    expect message.contains(spelling) and message.contains("line {first_line}")
  })
}

test "a meaning for two pieces, or for a look-alike, is a mistake" with scenarios {
  (file, problem) = each(
    ("ᓂᕆ|ᔪᖓ = I am eating.\nMeaning: ᓂᕆ|ᔪᖓ = I eat\n", "a meaning is for one word or |part"),
    ("un café = a coffee\nMeaning: cafe\u{301} = coffee\n", "looks the same on line 1"),
  )
  with_lesson(file, () => {
    result = run_command(each("in -o out", "in -o out --answers"))
    expect result.exit_code == 1 and result.stdout == "" and files_in("out").is_empty()
    expect result.stderr.starts_with("frames: line 2: ") and result.stderr.contains(problem)
  })
}
