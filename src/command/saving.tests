// What a run does to its folder, even if it fails, is stopped or meets another run.
import server/scenarios {
  CommandResult, check_concurrent, power_loss, read_file, run_command, set_disk_fault, write_file,
}
import ../main { files_in, french_verbs, three_sentences, with_lesson }

test "old cards are removed, and other files are left alone" with scenarios {
  with_lesson(three_sentences, () => {
    expect run_command("in -o out --rows 1").exit_code == 0
    card = read_file("out/card-3.svg") else panic("there's no third card")
    write_file("out/card-3 to keep.svg", card)
    expect run_command("in -o out").stdout == "card-1.svg: 3 sentences\n3 sentences on 1 card\n"
    expect read_file("out/card-2.svg") is none and read_file("out/card-3.svg") is none
    expect read_file("out/card-3 to keep.svg") == card
  })
}

test "nothing changes if someone else's file has a card's name" with scenarios {
  with_lesson(three_sentences, () => {
    expect run_command("in -o out").exit_code == 0
    card = read_file("out/card-1.svg")
    write_file("out/card-2.svg", "<svg/>")
    stderr = "frames: card-2.svg wasn't made by this program, so move it or choose another folder\n"
    expect run_command("in -o out --rows 1") == CommandResult { exit_code: 3, stderr }
    expect read_file("out/card-1.svg") == card and read_file("out/card-2.svg") == "<svg/>"
  })
}

test "no card is saved beside someone else's file that has a later card's name" with scenarios {
  with_lesson("je mange = I eat\n", () => {
    write_file("out/card-2.svg", "<svg xmlns='http://www.w3.org/2000/svg'/>\n")
    before = files_in("out")
    stderr = "frames: card-2.svg wasn't made by this program, so move it or choose another folder\n"
    expect run_command("in -o out") == CommandResult { exit_code: 3, stderr }
    expect files_in("out") == before
  })
}

const inuktitut_verbs = """
  Title: Verbs
  Meaning: ᓂᕆ = eat
  Meaning: ᐊᓂ = go out
  ᓂᕆ|ᔪᖓ = I am eating.
  ᐊᓂ|ᔪᖅ = He is going out.
  ᓂᕆ|ᔪᖅ = He is eating.
  ᐊᓂ|ᔪᖓ = I am going out.
  ᓂᕆ|ᔪᖅ = She is eating.
  Meaning: |ᔪᖓ = I
  Meaning: |ᔪᖅ = he
  Meaning: |ᔪᖅ = she
  Meaning: |ᔪᖅ = he
  Meaning: ᑕᑯ = see
  """

test "--answers saves a key, which the next run removes" with scenarios {
  with_lesson(inuktitut_verbs, () => {
    stdout = "card-1.svg: 4 sentences\nanswers.html: 4 sentences\n4 sentences on 1 card\n"
    expect run_command("in -o out --answers") == CommandResult { stdout }
    card = read_file("out/card-1.svg") else panic("there's no card")
    key = read_file("out/answers.html") else panic("there's no key")
    expect card.contains(">he; she<") and not "{card}{key}".contains("ᑕᑯ")
    expect key.lines().filter(line => line.starts_with("<tr>")) == [
      "<tr><td>ᓂᕆᔪᖓ</td><td><p>I am eating.</p></td></tr>",
      "<tr><td>ᓂᕆᔪᖅ</td><td><p>He is eating.</p><p>She is eating.</p></td></tr>",
      "<tr><td>ᐊᓂᔪᖅ</td><td><p>He is going out.</p></td></tr>",
      "<tr><td>ᐊᓂᔪᖓ</td><td><p>I am going out.</p></td></tr>",
    ]

    write_file("next", "ᓂᕆ|ᔪᖓ = I am eating.\n")
    expect run_command("next -o out")
      == CommandResult { stdout: "card-1.svg: 1 sentence\n1 sentence on 1 card\n" }
    result = run_command("out/answers.html -o other")
    expect result.exit_code == 2 and result.stdout == "" and result.stderr.contains("answers.html")
  })
}

test "the teacher's own answers.html only stops a run with --answers" with scenarios {
  with_lesson(french_verbs, () => {
    write_file("out/answers.html", "<p>My own answers</p>\n")
    stderr =
      "frames: answers.html wasn't made by this program, so move it or choose another folder\n"
    expect run_command("in -o out --answers") == CommandResult { exit_code: 3, stderr }
    expect files_in("out").keys() == ["answers.html"]
    expect run_command("in -o out --rows 2")
      == CommandResult { stdout: "card-1.svg: 2 sentences\n2 sentences on 1 card\n" }
    expect read_file("out/answers.html") == "<p>My own answers</p>\n"
  })
}

test "a key that an editor has saved again stops the run" with scenarios {
  (mark, line_end) = each(("", "\r\n"), ("\u{feff}", "\n"), ("\u{feff}", "\r\n"))
  with_lesson("je mange = I eat\nje dors = I sleep\n", () => {
    expect run_command("in -o out --answers").exit_code == 0
    key = read_file("out/answers.html") else panic("there's no key")
    write_file("out/answers.html", mark + key.replace("\n", line_end))
    write_file("in", "je mange = I eat\n")
    before = files_in("out")
    stderr = "frames: answers.html is an edited key, so rename it or remove it\n"
    expect run_command(each("in -o out", "in -o out --answers"))
      == CommandResult { exit_code: 3, stderr }
    expect files_in("out") == before
  })
}

test "a key with a space after its comment has been edited too" with scenarios {
  comment =
    "<!-- An answer key made by Sentence Building Frames. A later run may remove this file. -->"
  with_lesson("je mange = I eat\n", () => {
    write_file("out/answers.html", "{comment} \n<p>je dors</p>\n")
    before = files_in("out")
    stderr = "frames: answers.html is an edited key, so rename it or remove it\n"
    expect run_command("in -o out --answers") == CommandResult { exit_code: 3, stderr }
    expect files_in("out") == before
  })
}

// Makes three cards in "out", beside a file of the teacher's, and then withdraws a sentence.
// "expected" shows what a run with `new_options` should then leave.
fn with_old_cards(old_options: Str, new_options: Str, scene: fn()) {
  with_lesson(three_sentences, () => {
    for folder in ["out", "expected"] { write_file("{folder}/plan.txt", "mine") }
    expect run_command("in -o out {old_options}").exit_code == 0
    write_file("in", "a x = 1\nb x = 2\n")
    expect run_command("in -o expected {new_options}").exit_code == 0
    scene()
  })
}

test "a save that fails is reported, and leaves no withdrawn sentence" with scenarios {
  with_old_cards("--rows 1", "--rows 1", () => {
    set_disk_fault(:full)
    stderr = "frames: couldn't save the cards: \"out/card-1.svg\": the disk is full\n"
    expect run_command("in -o out --rows 1") == CommandResult { exit_code: 3, stderr }
    expect files_in("out").keys() == ["plan.txt"]
  })
}

test "a run that's stopped anywhere leaves whole cards of one set, and can be run again"
    with scenarios {
  with_old_cards("--rows 1", "--rows 1", () => {
    (old_set, new_set) = (files_in("out"), files_in("expected"))
    result = simulate(() => run_command("in -o out --rows 1"))
    if each(false, true) { power_loss() }

    left = files_in("out")
    cards = left.filter((name, _) => name.starts_with("card-"))
    expect [old_set, new_set].any(set => cards.all((name, card) => set.get(name) == card))
    expect read_file("out/plan.txt") == "mine"
    if result.exit_code == 0 { expect left == new_set }

    expect run_command("in -o out --rows 1").exit_code == 0
    expect files_in("out") == new_set
  })
}

test "a run that's stopped anywhere only leaves a key beside all of its own cards" with scenarios {
  options = each("--rows 1", "--rows 1 --answers")
  with_old_cards("--rows 1 --answers", options, () => {
    (old_set, new_set) = (files_in("out"), files_in("expected"))
    result = simulate(() => run_command("in -o out {options}"))
    if each(false, true) { power_loss() }

    left = files_in("out").filter((name, _) => not name.starts_with("."))
    if left.has("answers.html") { expect left == old_set or left == new_set }
    expect read_file("out/plan.txt") == "mine"
    if result.exit_code == 0 { expect files_in("out") == new_set }

    expect run_command("in -o out {options}").exit_code == 0
    expect files_in("out") == new_set
  })
}

test "two runs at once leave one run's cards" with scenarios {
  with_lesson(three_sentences, () => check_concurrent("in -o out --rows 2", "in -o out"))
}

test "two runs at once never leave a key with the other's cards" with scenarios {
  other = each("in -o out", "in -o out --answers")
  with_lesson(three_sentences, () => check_concurrent("in -o out --rows 2 --answers", other))
}
