// These tests run the real main on a simulated machine.
import server/scenarios {
  CommandResult, check_concurrent, main_host, power_loss, read_file, run_command, set_disk_fault,
  write_file,
}

fn with_lesson(text: Str, scene: fn()) {
  scenarios.run(main, autostart: false, files: [("in", text)], scene)
}

const three_sentences = "a x = 1\nb x = 2\nc x = 3\n"

test "saves the cards, and says what's on each" with scenarios {
  with_lesson(three_sentences, () => {
    stdout = "card-1.svg: 2 sentences\ncard-2.svg: 1 sentence\n3 sentences on 2 cards\n"
    expect run_command("in -o out --rows 2 --examples 1") == CommandResult { stdout }
    expect read_file("out/card-1.svg")?.count("class='example'") == 1
    expect read_file("out/card-2.svg")?.contains(">c x<") == true
  })
}

test "old cards are removed, and other files are left alone" with scenarios {
  with_lesson(three_sentences, () => {
    expect run_command("in -o out --rows 1").exit_code == 0
    card = read_file("out/card-3.svg") else panic("there's no third card")
    write_file("out/card-3 to keep.svg", card)
    expect run_command("in -o out").stdout == "card-1.svg: 3 sentences\n3 sentences on 1 card\n"
    expect read_file("out/card-2.svg") is none and read_file("out/card-3.svg") is none
    expect read_file("out/card-3 to keep.svg") == card
  })
}

test "nothing changes if someone else's file has a card's name" with scenarios {
  with_lesson(three_sentences, () => {
    expect run_command("in -o out").exit_code == 0
    card = read_file("out/card-1.svg")
    write_file("out/card-2.svg", "<svg/>")
    stderr = "frames: card-2.svg wasn't made by this program, so move it or choose another folder\n"
    expect run_command("in -o out --rows 1") == CommandResult { exit_code: 3, stderr }
    expect read_file("out/card-1.svg") == card and read_file("out/card-2.svg") == "<svg/>"
  })
}

test "a mistake in the sentences leaves the old cards" with scenarios {
  with_lesson(three_sentences, () => {
    expect run_command("in -o out").exit_code == 0
    write_file("in", "no translation")
    expect run_command("in -o out").exit_code == 1
    expect read_file("out/card-1.svg") is not none
  })
}

test "two runs at once leave one run's cards" with scenarios {
  with_lesson(three_sentences, () => check_concurrent("in -o out --rows 2", "in -o out"))
}

// Returns all that's in a folder, including any temporary file.
fn files_in(folder: Str) -> Map<Text, List<u8>> {
  main_host().edit_disk(disk => {
    var found = Map<Text, List<u8>>()
    for path, contents in disk.files {
      if path.strip_prefix("{folder}/") is some(name) { found[name] = contents }
    }

    found
  })
}

// Makes three cards beside a file of the teacher's, and then withdraws a sentence.
fn with_old_cards(scene: fn()) {
  with_lesson(three_sentences, () => {
    for folder in ["out", "expected"] { write_file("{folder}/plan.txt", "mine") }
    expect run_command("in -o out --rows 1").exit_code == 0
    write_file("in", "a x = 1\nb x = 2\n")
    expect run_command("in -o expected --rows 1").exit_code == 0
    scene()
  })
}

test "a run that's stopped anywhere leaves whole cards of one set, and can be run again"
    with scenarios {
  with_old_cards(() => {
    (old_set, new_set) = (files_in("out"), files_in("expected"))
    result = simulate(() => run_command("in -o out --rows 1"))
    if each(false, true) { power_loss() }

    left = files_in("out")
    cards = left.filter((name, _) => name.starts_with("card-"))
    expect [old_set, new_set].any(set => cards.all((name, card) => set.get(name) == card))
    expect read_file("out/plan.txt") == "mine"
    if result.exit_code == 0 { expect left == new_set }

    expect run_command("in -o out --rows 1").exit_code == 0
    expect files_in("out") == new_set
  })
}

test "a save that fails is reported, and leaves no withdrawn sentence" with scenarios {
  with_old_cards(() => {
    set_disk_fault(:full)
    stderr = "frames: couldn't save the cards: \"out/card-1.svg\": the disk is full\n"
    expect run_command("in -o out --rows 1") == CommandResult { exit_code: 3, stderr }
    expect files_in("out").keys() == ["plan.txt"]
  })
}

test "refuses options that make no sense" with scenarios {
  with_lesson(three_sentences, () => {
    expect run_command(each("in", "in -o out --rows 0", "in -o out --examples -1")).exit_code == 2
    expect run_command("in -o in").exit_code == 3 and read_file("in") == three_sentences
  })
}

test "names each line that has a mistake" with scenarios {
  with_lesson("a|b = x\nab = y\nc\u{1b} = z\n", () => {
    stderr = """
      frames: line 2: line 1 divides this sentence differently
      frames: line 3: a card can't show the character U+001B

      """
    expect run_command("in -o out") == CommandResult { exit_code: 1, stderr }
  })
}

test "a title that has a translation isn't put on a card as a sentence" with scenarios {
  title = each("Title: ᐆᒪᔪᑦ = Animals", "Title: ᐆᒪᔪᑦ\tAnimals", "Title:\tAnimals")
  with_lesson("{title}\na b = x\n", () => {
    expect run_command("in -o out").exit_code == 1
    expect read_file("out/card-1.svg") is none
  })
}

test "a title in capitals isn't put on a card as a sentence" with scenarios {
  with_lesson("TITLE: ᐆᒪᔪᑦ = Animals\nᓂᕆ|ᔪᖓ = I am eating.\n", () => {
    result = run_command("in -o out")
    expect result.exit_code == 1 and result.stdout == "" and result.stderr.contains("line 1")
  })
}

test "a title may be in small letters, and a sentence may begin with TITLE" with scenarios {
  with_lesson("title: Animals\nTITLE\\: x = y\nᓂᕆ|ᔪᖓ = I am eating.\n", () => {
    stdout = "card-1.svg: 2 sentences\n2 sentences on 1 card\n"
    expect run_command("in -o out") == CommandResult { stdout }
    expect read_file("out/card-1.svg")?.contains(each(">Animals<", ">TITLE: x<")) == true
  })
}

test "a spelling that only looks like an earlier one is refused" with scenarios {
  (file, line, spelling, first_line) = each(
    ("un café = a coffee\nun cafe\u{301} = a coffee\n", 2, "cafe\u{301}", 1),
    ("je vois = I see\nje\u{a0}vois = I see\n", 2, "je\u{a0}vois", 1),
    (
      "ᓂᕆ|ᔪᖓ = I am eating.\nᓂᕆ|ᔪᑎᑦ = You are eating.\nᐊᓂ|ᔪᖓ = I am going out.\nᐊᓂ|ᔪᑎᑦ\u{200b} = You are going out.\n",
      4,
      "ᔪᑎᑦ",
      2,
    ),
  )
  with_lesson(file, () => {
    result = run_command("in -o out")
    expect result.exit_code == 1 and result.stdout == "" and files_in("out").is_empty()
    [message] = result.stderr.lines() else panic("there should be one mistake")
    expect message.starts_with("frames: line {line}: ")
    expect message.contains(spelling) and message.contains("line {first_line}")
  })
}

test "a meaning for two pieces, or for a look-alike, is a mistake" with scenarios {
  (file, problem) = each(
    ("ᓂᕆ|ᔪᖓ = I am eating.\nMeaning: ᓂᕆ|ᔪᖓ = I eat\n", "a meaning is for one word or |part"),
    ("un café = a coffee\nMeaning: cafe\u{301} = coffee\n", "looks the same on line 1"),
  )
  with_lesson(file, () => {
    result = run_command(each("in -o out", "in -o out --answers"))
    expect result.exit_code == 1 and result.stdout == "" and files_in("out").is_empty()
    expect result.stderr.starts_with("frames: line 2: ") and result.stderr.contains(problem)
  })
}

test "an unusual spelling is kept if it's typed the same way throughout" with scenarios {
  cafe = "cafe\u{301}"
  file =
    "un {cafe} = a coffee\nle {cafe} = the coffee\nLe {cafe} = The coffee\nun cafe = no accent\n"
  with_lesson(file, () => {
    stdout = "card-1.svg: 4 sentences\n4 sentences on 1 card\n"
    expect run_command("in -o out") == CommandResult { stdout }
    card = read_file("out/card-1.svg") else panic("there's no card")
    expect card.contains(">{cafe}<") and not card.contains("\u{e9}")
  })
}

test "refuses a file that's empty or missing" with scenarios {
  with_lesson("", () => {
    expect run_command("in -o out")
      == CommandResult { exit_code: 1, stderr: "frames: the file has no sentences\n" }
    expect run_command("x -o out")
      == CommandResult { exit_code: 2, stderr: "frames: \"x\": no such file or folder\n" }
  })
}

const twenty_words = "My grandmother went out on the land with the dogs early in the morning to hunt caribou near the river"

fn long_then_short() -> Text {
  var file = "{twenty_words} = She went hunting.\n"
  for start in ["I eat", "I cook", "We eat", "We cook"] {
    for food in ["fish", "bannock"] { file.add("{start} {food} = {start} {food}.\n") }
  }

  file
}

test "a long sentence gets a card of its own, after the others" with scenarios {
  with_lesson(long_then_short(), () => {
    expect run_command("in -o out").stdout
      == "card-1.svg: 8 sentences\ncard-2.svg: 1 sentence\n9 sentences on 2 cards\n"
  })
}

test "a sentence is long from its eleventh word or part, and long ones merge" with scenarios {
  file = """
    a b c d e f g h i j|k = eleven
    a b c d e f g h i j|l = eleven too
    a b c d e f g h i j = ten
    a b c d e f g h i m\\ n = ten too
    a b c d e f g h i o = ten again
    """
  with_lesson(file, () => {
    result = run_command("in -o out")
    expect result.exit_code == 0
    expect result.stdout
      == "card-1.svg: 3 sentences\ncard-2.svg: 2 sentences\n5 sentences on 2 cards\n"
  })
}

test "a card with small print is saved, with a warning" with scenarios {
  with_lesson(long_then_short(), () => {
    result = run_command("in -o out")
    expect result.exit_code == 0 and read_file("out/card-2.svg") is not none
    expect result.stderr
      == "frames: card-2.svg has small print (5.8 points), so try shorter sentences, fewer --rows or --examples, or a shorter title or translations\n"
  })
}

test "a card also has small print if only its meanings are too small" with scenarios {
  with_lesson("Meaning: word = x\n{"word ".repeat(10)}= x", () => {
    result = run_command("in -o out")
    expect result.exit_code == 0
    expect result.stderr
      == "frames: card-1.svg has small print (7.7 points) in its meanings, so try shorter sentences or meanings, fewer --rows or --examples, or a shorter title or translations\n"
  })
}

test "one warning lists the pieces that have no meaning" with scenarios {
  file = "MEANING: ᓂᕆ\teat\nmeaning: ᔪᖓ = I\nᓂᕆ|ᔪᖓ = I am eating.\nMeaning\\: x = y\n"
  with_lesson(file, () => {
    stdout = "card-1.svg: 2 sentences\n2 sentences on 1 card\n"
    stderr = "frames: there's no meaning for: |ᔪᖓ Meaning: x\n"
    expect run_command("in -o out") == CommandResult { stdout, stderr }
  })
}

test "pieces with no meaning are listed once, in order of first use, ready to copy" with scenarios {
  odd = `a\ b\|\=\\` + "\u{200e}"
  with_lesson("Meaning: unused = x\nz {odd} = 1\ny|z = 2\nz x y = 3\n", () => {
    expect run_command("in -o out --rows 1").stderr
      == "frames: there's no meaning for: z {odd} y |z x\n"
  })
}

test "a missing meaning isn't warned of unless the cards are saved" with scenarios {
  with_lesson("Meaning: a = x\na b = x\n", () => {
    result = run_command("in -o in")
    expect result.exit_code == 3 and not result.stderr.contains("no meaning")
  })
}

const french_verbs = """
  Meaning: je = I
  Meaning: mange = eat, or am eating right at this moment
  Meaning: dors = sleep
  je mange = I eat
  je dors = I sleep
  """

test "there's no warning if every piece has a meaning, and --rows still counts pieces"
    with scenarios {
  with_lesson(french_verbs, () => {
    stdout = "card-1.svg: 2 sentences\n2 sentences on 1 card\n"
    expect run_command("in -o out --rows 2") == CommandResult { stdout }
  })
}

const inuktitut_verbs = """
  Title: Verbs
  Meaning: ᓂᕆ = eat
  Meaning: ᐊᓂ = go out
  ᓂᕆ|ᔪᖓ = I am eating.
  ᐊᓂ|ᔪᖅ = He is going out.
  ᓂᕆ|ᔪᖅ = He is eating.
  ᐊᓂ|ᔪᖓ = I am going out.
  ᓂᕆ|ᔪᖅ = She is eating.
  Meaning: |ᔪᖓ = I
  Meaning: |ᔪᖅ = he
  Meaning: |ᔪᖅ = she
  Meaning: |ᔪᖅ = he
  Meaning: ᑕᑯ = see
  """

test "--answers saves a key, which the next run removes" with scenarios {
  with_lesson(inuktitut_verbs, () => {
    stdout = "card-1.svg: 4 sentences\nanswers.html: 4 sentences\n4 sentences on 1 card\n"
    expect run_command("in -o out --answers") == CommandResult { stdout }
    card = read_file("out/card-1.svg") else panic("there's no card")
    key = read_file("out/answers.html") else panic("there's no key")
    expect card.contains(">he; she<") and not "{card}{key}".contains("ᑕᑯ")
    expect key.lines().filter(line => line.starts_with("<tr>")) == [
      "<tr><td>ᓂᕆᔪᖓ</td><td><p>I am eating.</p></td></tr>",
      "<tr><td>ᓂᕆᔪᖅ</td><td><p>He is eating.</p><p>She is eating.</p></td></tr>",
      "<tr><td>ᐊᓂᔪᖅ</td><td><p>He is going out.</p></td></tr>",
      "<tr><td>ᐊᓂᔪᖓ</td><td><p>I am going out.</p></td></tr>",
    ]

    write_file("next", "ᓂᕆ|ᔪᖓ = I am eating.\n")
    expect run_command("next -o out")
      == CommandResult { stdout: "card-1.svg: 1 sentence\n1 sentence on 1 card\n" }
    result = run_command("out/answers.html -o other")
    expect result.exit_code == 2 and result.stdout == "" and result.stderr.contains("answers.html")
  })
}

test "the teacher's own answers.html only stops a run with --answers" with scenarios {
  with_lesson(french_verbs, () => {
    write_file("out/answers.html", "<p>My own answers</p>\n")
    stderr =
      "frames: answers.html wasn't made by this program, so move it or choose another folder\n"
    expect run_command("in -o out --answers") == CommandResult { exit_code: 3, stderr }
    expect files_in("out").keys() == ["answers.html"]
    expect run_command("in -o out --rows 2")
      == CommandResult { stdout: "card-1.svg: 2 sentences\n2 sentences on 1 card\n" }
    expect read_file("out/answers.html") == "<p>My own answers</p>\n"
  })
}

test "a run that's stopped anywhere only leaves a key beside all of its own cards" with scenarios {
  options = each("--rows 1", "--rows 1 --answers")
  with_lesson(three_sentences, () => {
    for folder in ["out", "expected"] { write_file("{folder}/plan.txt", "mine") }
    expect run_command("in -o out --rows 1 --answers").exit_code == 0
    write_file("in", "a x = 1\nb x = 2\n")
    expect run_command("in -o expected {options}").exit_code == 0
    (old_set, new_set) = (files_in("out"), files_in("expected"))
    result = simulate(() => run_command("in -o out {options}"))
    if each(false, true) { power_loss() }

    left = files_in("out").filter((name, _) => not name.starts_with("."))
    if left.has("answers.html") { expect left == old_set or left == new_set }
    expect read_file("out/plan.txt") == "mine"
    if result.exit_code == 0 { expect files_in("out") == new_set }

    expect run_command("in -o out {options}").exit_code == 0
    expect files_in("out") == new_set
  })
}

test "two runs at once never leave a key with the other's cards" with scenarios {
  other = each("in -o out", "in -o out --answers")
  with_lesson(three_sentences, () => check_concurrent("in -o out --rows 2 --answers", other))
}

test "a topic with a translation or no name is a mistake, and topics aren't sentences"
    with scenarios {
  (file, problem) = each(
    (
      "ᓂᕆ|ᔪᖓ = I am eating.\nTopic: ᐆᒪᔪᑦ = Animals\nᑐᒃᑐ|ᒥᒃ ᑕᑯ|ᔪᖓ = I see a caribou.\n",
      `line 2: take the = or tab out of this topic, or write Topic\: to begin a sentence with that word`,
    ),
    (
      "Topic: Food\nje mange = I eat\nTopic:  \nje dors = I sleep\n",
      "line 3: expected a name after Topic:",
    ),
    ("Title: Autumn\nTopic: Food\nTopic: Weather\n", "the file has no sentences"),
  )
  with_lesson(file, () => {
    expect run_command("in -o out") == CommandResult { exit_code: 1, stderr: "frames: {problem}\n" }
    expect files_in("out").is_empty()
  })
}

test "a sentence that's in two topics is a mistake, with both of its lines" with scenarios {
  with_lesson("Topic: Food\nje mange = I eat\nTopic: Review\nje mange = I eat\n", () => {
    stderr = "frames: line 4: this sentence is also on line 2, outside this topic, and can only be on one card\n"
    expect run_command("in -o out") == CommandResult { exit_code: 1, stderr }
    expect files_in("out").is_empty()
  })
}

test "cards with no topic come first, and then each topic's from its first line" with scenarios {
  file =
    "bonjour = hello\nTOPIC: Food\nTopic: Next term\ntopic:   Weather  \nil neige = it's snowing\n"
      + "il pleut = it's raining\nTopic: Food\nje mange = I eat\nTopic: Weather\n"
      + "il vente = it's windy\nTopic: food\nje bois = I drink\n"
  with_lesson(file, () => {
    stdout = """
      card-1.svg: 1 sentence
      card-2.svg: 1 sentence (Food)
      card-3.svg: 3 sentences (Weather)
      card-4.svg: 1 sentence (food)
      6 sentences on 4 cards

      """
    expect run_command("in -o out") == CommandResult { stdout }
  })
}

test "long sentences' cards come last within their topic" with scenarios {
  file = """
    Topic: Week 1
    a b c d e f g h i j k = eleven
    a b = two
    a c = two too
    Topic: Week 2
    a d = two again
    """
  with_lesson(file, () => {
    result = run_command("in -o out")
    expect result.exit_code == 0
    expect result.stdout == """
      card-1.svg: 2 sentences (Week 1)
      card-2.svg: 1 sentence (Week 1)
      card-3.svg: 1 sentence (Week 2)
      4 sentences on 3 cards

      """
  })
}

test "a topic's tall box is shared out among its own cards" with scenarios {
  file = """
    Topic: Land
    un renard = a fox
    un loup = a wolf
    un caribou = a caribou
    un ours = a bear
    Topic: Sea
    un phoque = a seal
    un morse = a walrus
    """
  with_lesson(file, () => {
    stdout = """
      card-1.svg: 2 sentences (Land)
      card-2.svg: 2 sentences (Land)
      card-3.svg: 2 sentences (Sea)
      6 sentences on 3 cards

      """
    expect run_command("in -o out --rows 3") == CommandResult { stdout }
  })
}

test "a topic's name is listed as it was typed, and a sentence may begin with Topic"
    with scenarios {
  odd = "\u{200f}\"e\u{301}\"  \u{a0}\u{2003}x"
  (typed, name) = each((`1 + 1 \= 2 & <more>`, "1 + 1 = 2 & <more>"), (odd, odd))
  with_lesson("Topic: {typed}\nTopic\\: x = y\nun deux = one two\n", () => {
    stdout = "card-1.svg: 2 sentences ({name})\n2 sentences on 1 card\n"
    expect run_command("in -o out") == CommandResult { stdout }
  })
}

test "a name that makes the print small is among the things to shorten" with scenarios {
  with_lesson("Topic: {"w".repeat(120)}\na = x", () => {
    result = run_command("in -o out")
    expect result.exit_code == 0 and result.stderr.contains("card-1.svg has small print")
    expect result.stderr.ends_with("or a shorter title, topic or translations\n")
  })
}

test "the title and the meanings serve every topic, and each has its own name" with scenarios {
  file = """
    Title: Autumn
    Topic: Verbs
    Meaning: |ᔪᖓ = I
    ᓂᕆ|ᔪᖓ = I am eating.
    ᓂᕆ|ᔪᑎᑦ = You are eating.
    ᐊᓂ|ᔪᖓ = I am going out.
    ᐊᓂ|ᔪᑎᑦ = You are going out.
    Topic: ᐆᒪᔪᑦ Animals
    ᑐᒃᑐ|ᒥᒃ ᑕᑯ|ᔪᖓ = I see a caribou.
    ᓇᓄᕐ|ᒥᒃ ᑕᑯ|ᔪᖓ = I see a polar bear.
    """
  with_lesson(file, () => {
    stdout = """
      card-1.svg: 4 sentences (Verbs)
      card-2.svg: 2 sentences (ᐆᒪᔪᑦ Animals)
      answers.html: 6 sentences
      6 sentences on 2 cards

      """
    stderr = "frames: there's no meaning for: ᓂᕆ |ᔪᑎᑦ ᐊᓂ ᑐᒃᑐ |ᒥᒃ ᑕᑯ ᓇᓄᕐ\n"
    expect run_command("in -o out --answers") == CommandResult { stdout, stderr }

    key = read_file("out/answers.html") else panic("there's no key")
    names = ["Verbs", "ᐆᒪᔪᑦ Animals"]
    for at, name in names {
      card = read_file("out/card-{at + 1}.svg") else panic("a card is missing")
      expect card.split_text(">ᔪᖓ</text>").list()[1].cut_text("</text>").0.ends_with(">I")
      for shown in [card[..], key.split_text("<section>").list()[at + 1]] {
        expect shown.contains(">Autumn<") and shown.contains(">{name}<")
        expect shown.contains("Card {at + 1} of 2") and not shown.contains(names[1 - at])
      }
    }
  })
}

// Expects a run to change nothing, and to report just this mistake.
fn expect_mistake(file: Str, mistake: Str) {
  with_lesson(file, () => {
    expect run_command("in -o out") == CommandResult { exit_code: 1, stderr: "frames: {mistake}\n" }
    expect files_in("out").is_empty()
  })
}

test "a space or an invisible character before a colon doesn't make a sentence" with scenarios {
  (line, stray) = each(
    ("Meaning : loup = wolf", "the space"),
    ("Topic\u{a0}: ᐆᒪᔪᑦ = Animals", "the space"),
    ("Title\t: Animals", "the tab"),
    ("Mean\u{ad}ing  : loup = wolf", "the invisible character U+00AD and the space"),
  )
  expect_mistake(
    "un loup = a wolf\n{line}\n",
    "line 2: take out {stray} before the colon, or write \\: to begin a sentence with that word",
  )
}

test "a hidden line end doesn't lose a sentence or a topic" with scenarios {
  (file, line, name) = each(
    ("# Animals\u{2028}un ours = a bear\nun loup = a wolf\n", 1, "line separator (U+2028)"),
    (
      "un loup = a wolf\u{2029}Topic: Verbs\nje dors = I sleep\n",
      1,
      "paragraph separator (U+2029)",
    ),
    (
      "Topic: Verbs\nje mange = I eat\u{feff}Topic: Animals\nun loup = a wolf\n",
      2,
      "byte-order mark (U+FEFF)",
    ),
  )
  expect_mistake(
    file,
    "line {line}: this line has a hidden {name}, so begin a new line there instead",
  )
}

test "an equals sign that would be dropped is a mistake" with scenarios {
  line = each("deux et deux =\ttwo and two =", "un sourire\t=)", "Meaning: =lu = and")
  with_lesson("un loup\ta wolf\n{line}\n", () => {
    result = run_command("in -o out")
    expect result.exit_code == 1 and result.stdout == "" and files_in("out").is_empty()
    expect result.stderr.starts_with("frames: line 2: ") and result.stderr.contains(`\=`)
  })
}

test "a backslash keeps a colon or an equals sign, and a spaced one beside a tab only divides"
    with scenarios {
  file = "Meaning \\: x = y\nTopic\tAnimals\n\u{feff}un loup\t= a wolf\nun ours =\ta bear\n"
    + "un phoque\t=\ta seal\nun sourire\t\\=)\ndeux et deux \\=\ttwo and two \\=\n"
  with_lesson(file, () => {
    stdout = "card-1.svg: 7 sentences\n7 sentences on 1 card\n"
    expect run_command("in -o out") == CommandResult { stdout }
    expect run_command("in -o out --answers").exit_code == 0
    expect read_file("out/answers.html")?.lines().filter(line => line.starts_with("<tr>")) == [
      "<tr><td>Meaning : x</td><td><p>y</p></td></tr>",
      "<tr><td>Topic</td><td><p>Animals</p></td></tr>",
      "<tr><td>un loup</td><td><p>a wolf</p></td></tr>",
      "<tr><td>un ours</td><td><p>a bear</p></td></tr>",
      "<tr><td>un phoque</td><td><p>a seal</p></td></tr>",
      "<tr><td>un sourire</td><td><p>=)</p></td></tr>",
      "<tr><td>deux et deux =</td><td><p>two and two =</p></td></tr>",
    ]
  })
}

test "a key that an editor has saved again stops the run" with scenarios {
  (mark, line_end) = each(("", "\r\n"), ("\u{feff}", "\n"), ("\u{feff}", "\r\n"))
  with_lesson("je mange = I eat\nje dors = I sleep\n", () => {
    expect run_command("in -o out --answers").exit_code == 0
    key = read_file("out/answers.html") else panic("there's no key")
    write_file("out/answers.html", mark + key.replace("\n", line_end))
    write_file("in", "je mange = I eat\n")
    before = files_in("out")
    stderr = "frames: answers.html is an edited key, so rename it or remove it\n"
    expect run_command(each("in -o out", "in -o out --answers"))
      == CommandResult { exit_code: 3, stderr }
    expect files_in("out") == before
  })
}
