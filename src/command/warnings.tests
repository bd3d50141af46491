// The warnings of small print, and of pieces that have no meaning.
import server/scenarios { CommandResult, read_file, run_command }
import ../main { french_verbs, long_then_short, with_lesson }

test "a card with small print is saved, with a warning" with scenarios {
  with_lesson(long_then_short(), () => {
    result = run_command("in -o out")
    expect result.exit_code == 0 and read_file("out/card-2.svg") is not none
    expect result.stderr
      == "frames: card-2.svg has small print (5.8 points), so try shorter sentences, fewer --rows or --examples, or a shorter title or translations\n"
  })
}

test "a card also has small print if only its meanings are too small" with scenarios {
  with_lesson("Meaning: word = x\n{"word ".repeat(10)}= x", () => {
    result = run_command("in -o out")
    expect result.exit_code == 0
    expect result.stderr
      == "frames: card-1.svg has small print (7.7 points) in its meanings, so try shorter sentences or meanings, fewer --rows or --examples, or a shorter title or translations\n"
  })
}

test "a name that makes the print small is among the things to shorten" with scenarios {
  with_lesson("Topic: {"w".repeat(120)}\na = x", () => {
    result = run_command("in -o out")
    expect result.exit_code == 0 and result.stderr.contains("card-1.svg has small print")
    expect result.stderr.ends_with("or a shorter title, topic or translations\n")
  })
}

test "one warning lists the pieces that have no meaning" with scenarios {
  file = "MEANING: ᓂᕆ\teat\nmeaning: ᔪᖓ = I\nᓂᕆ|ᔪᖓ = I am eating.\nMeaning\\: x = y\n"
  with_lesson(file, () => {
    stdout = "card-1.svg: 2 sentences\n2 sentences on 1 card\n"
    stderr = "frames: there's no meaning for: |ᔪᖓ Meaning: x\n"
    expect run_command("in -o out") == CommandResult { stdout, stderr }
  })
}

test "pieces with no meaning are listed once, in order of first use, ready to copy" with scenarios {
  odd = `a\ b\|\=\\` + "\u{200e}"
  with_lesson("Meaning: unused = x\nz {odd} = 1\ny|z = 2\nz x y = 3\n", () => {
    expect run_command("in -o out --rows 1").stderr
      == "frames: there's no meaning for: z {odd} y |z x\n"
  })
}

test "a missing meaning isn't warned of unless the cards are saved" with scenarios {
  with_lesson("Meaning: a = x\na b = x\n", () => {
    result = run_command("in -o in")
    expect result.exit_code == 3 and not result.stderr.contains("no meaning")
  })
}

test "there's no warning if every piece has a meaning, and --rows still counts pieces"
    with scenarios {
  with_lesson(french_verbs, () => {
    stdout = "card-1.svg: 2 sentences\n2 sentences on 1 card\n"
    expect run_command("in -o out --rows 2") == CommandResult { stdout }
  })
}
