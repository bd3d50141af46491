// Which cards the command makes, and how it lists them.
import server/scenarios { CommandResult, read_file, run_command }
import ../main { files_in, long_then_short, with_lesson }

test "sentences whose lines would cross are split between cards" with scenarios {
  file = """
    chiens courent = dogs run
    chiens nagent = dogs swim
    canards nagent = ducks swim
    canards volent = ducks fly
    corbeaux volent = ravens fly
    corbeaux courent = ravens run
    """
  with_lesson(file, () => {
    stdout = "card-1.svg: 4 sentences\ncard-2.svg: 2 sentences\n6 sentences on 2 cards\n"
    expect run_command("in -o out") == CommandResult { stdout }
  })
}

test "with ten cards, the numbers in their names are padded" with scenarios {
  file = "un = one\ndeux = two\ntrois = three\nquatre = four\ncinq = five\n"
    + "six = six\nsept = seven\nhuit = eight\nneuf = nine\ndix = ten\n"
  with_lesson(file, () => {
    numbers = ["01", "02", "03", "04", "05", "06", "07", "08", "09", "10"]
    listed = numbers.map(number => "card-{number}.svg: 1 sentence\n").join("")
    expect run_command("in -o out --rows 1")
      == CommandResult { stdout: "{listed}10 sentences on 10 cards\n" }
    expect files_in("out").keys().sorted() == numbers.map(number => "card-{number}.svg")
  })
}

test "a long sentence gets a card of its own, after the others" with scenarios {
  with_lesson(long_then_short(), () => {
    expect run_command("in -o out").stdout
      == "card-1.svg: 8 sentences\ncard-2.svg: 1 sentence\n9 sentences on 2 cards\n"
  })
}

test "a sentence is long from its eleventh word or part, and long ones merge" with scenarios {
  file = """
    a b c d e f g h i j|k = eleven
    a b c d e f g h i j|l = eleven too
    a b c d e f g h i j = ten
    a b c d e f g h i m\\ n = ten too
    a b c d e f g h i o = ten again
    """
  with_lesson(file, () => {
    result = run_command("in -o out")
    expect result.exit_code == 0
    expect result.stdout
      == "card-1.svg: 3 sentences\ncard-2.svg: 2 sentences\n5 sentences on 2 cards\n"
  })
}

test "cards with no topic come first, and then each topic's from its first line" with scenarios {
  file =
    "bonjour = hello\nTOPIC: Food\nTopic: Next term\ntopic:   Weather  \nil neige = it's snowing\n"
      + "il pleut = it's raining\nTopic: Food\nje mange = I eat\nTopic: Weather\n"
      + "il vente = it's windy\nTopic: food\nje bois = I drink\n"
  with_lesson(file, () => {
    stdout = """
      card-1.svg: 1 sentence
      card-2.svg: 1 sentence (Food)
      card-3.svg: 3 sentences (Weather)
      card-4.svg: 1 sentence (food)
      6 sentences on 4 cards

      """
    expect run_command("in -o out") == CommandResult { stdout }
  })
}

test "long sentences' cards come last within their topic" with scenarios {
  file = """
    Topic: Week 1
    a b c d e f g h i j k = eleven
    a b = two
    a c = two too
    Topic: Week 2
    a d = two again
    """
  with_lesson(file, () => {
    result = run_command("in -o out")
    expect result.exit_code == 0
    expect result.stdout == """
      card-1.svg: 2 sentences (Week 1)
      card-2.svg: 1 sentence (Week 1)
      card-3.svg: 1 sentence (Week 2)
      4 sentences on 3 cards

      """
  })
}

test "a topic's tall box is shared out among its own cards" with scenarios {
  file = """
    Topic: Land
    un renard = a fox
    un loup = a wolf
    un caribou = a caribou
    un ours = a bear
    Topic: Sea
    un phoque = a seal
    un morse = a walrus
    """
  with_lesson(file, () => {
    stdout = """
      card-1.svg: 2 sentences (Land)
      card-2.svg: 2 sentences (Land)
      card-3.svg: 2 sentences (Sea)
      6 sentences on 3 cards

      """
    expect run_command("in -o out --rows 3") == CommandResult { stdout }
  })
}

test "the title and the meanings serve every topic, and each has its own name" with scenarios {
  file = """
    Title: Autumn
    Topic: Verbs
    Meaning: |ᔪᖓ = I
    ᓂᕆ|ᔪᖓ = I am eating.
    ᓂᕆ|ᔪᑎᑦ = You are eating.
    ᐊᓂ|ᔪᖓ = I am going out.
    ᐊᓂ|ᔪᑎᑦ = You are going out.
    Topic: ᐆᒪᔪᑦ Animals
    ᑐᒃᑐ|ᒥᒃ ᑕᑯ|ᔪᖓ = I see a caribou.
    ᓇᓄᕐ|ᒥᒃ ᑕᑯ|ᔪᖓ = I see a polar bear.
    """
  with_lesson(file, () => {
    stdout = """
      card-1.svg: 4 sentences (Verbs)
      card-2.svg: 2 sentences (ᐆᒪᔪᑦ Animals)
      answers.html: 6 sentences
      6 sentences on 2 cards

      """
    stderr = "frames: there's no meaning for: ᓂᕆ |ᔪᑎᑦ ᐊᓂ ᑐᒃᑐ |ᒥᒃ ᑕᑯ ᓇᓄᕐ\n"
    expect run_command("in -o out --answers") == CommandResult { stdout, stderr }

    key = read_file("out/answers.html") else panic("there's no key")
    names = ["Verbs", "ᐆᒪᔪᑦ Animals"]
    for at, name in names {
      card = read_file("out/card-{at + 1}.svg") else panic("a card is missing")
      expect card.split_text(">ᔪᖓ</text>").list()[1].cut_text("</text>").0.ends_with(">I")
      for shown in [card[..], key.split_text("<section>").list()[at + 1]] {
        expect shown.contains(">Autumn<") and shown.contains(">{name}<")
        expect shown.contains("Card {at + 1} of 2") and not shown.contains(names[1 - at])
      }
    }
  })
}
