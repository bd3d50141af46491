// Lines that could be taken for mistakes, and how the command reads them.
import server/scenarios { CommandResult, read_file, run_command }
import ../main { with_lesson }

test "a file from Windows may have notes, repeats and a late title" with scenarios {
  file = "\u{feff}# Week 1: je dors = I sleep\r\n\r\nje mange = I eat\r\nje  mange\tI am eating\r\n"
    + "je mange du poisson = I eat fish\r\nTitle: Food\r\nje mange = I eat"
  with_lesson(file, () => {
    stdout = "card-1.svg: 2 sentences\nanswers.html: 2 sentences\n2 sentences on 1 card\n"
    expect run_command("in -o out --examples 0 --answers") == CommandResult { stdout }
    card = read_file("out/card-1.svg") else panic("there's no card")
    expect card.contains(">Food<") and not card.contains("class='example'")
    expect read_file("out/answers.html")?.lines().filter(line => line.starts_with("<tr>")) == [
      "<tr><td>je mange</td><td><p>I eat</p><p>I am eating</p></td></tr>",
      "<tr><td>je mange du poisson</td><td><p>I eat fish</p></td></tr>",
    ]
  })
}

test "a title may be in small letters, and a sentence may begin with TITLE" with scenarios {
  with_lesson("title: Animals\nTITLE\\: x = y\nᓂᕆ|ᔪᖓ = I am eating.\n", () => {
    stdout = "card-1.svg: 2 sentences\n2 sentences on 1 card\n"
    expect run_command("in -o out") == CommandResult { stdout }
    expect read_file("out/card-1.svg")?.contains(each(">Animals<", ">TITLE: x<")) == true
  })
}

test "a topic's name is listed as it was typed, and a sentence may begin with Topic"
    with scenarios {
  odd = "\u{200f}\"e\u{301}\"  \u{a0}\u{2003}x"
  (typed, name) = each((`1 + 1 \= 2 & <more>`, "1 + 1 = 2 & <more>"), (odd, odd))
  with_lesson("Topic: {typed}\nTopic\\: x = y\nun deux = one two\n", () => {
    stdout = "card-1.svg: 2 sentences ({name})\n2 sentences on 1 card\n"
    expect run_command("in -o out") == CommandResult { stdout }
  })
}

test "a backslash keeps a colon or an equals sign, and a spaced one beside a tab only divides"
    with scenarios {
  file = "Meaning \\: x = y\nTopic\tAnimals\n\u{feff}un loup\t= a wolf\nun ours =\ta bear\n"
    + "un phoque\t=\ta seal\nun sourire\t\\=)\ndeux et deux \\=\ttwo and two \\=\n"
  with_lesson(file, () => {
    stdout = "card-1.svg: 7 sentences\n7 sentences on 1 card\n"
    expect run_command("in -o out") == CommandResult { stdout }
    expect run_command("in -o out --answers").exit_code == 0
    expect read_file("out/answers.html")?.lines().filter(line => line.starts_with("<tr>")) == [
      "<tr><td>Meaning : x</td><td><p>y</p></td></tr>",
      "<tr><td>Topic</td><td><p>Animals</p></td></tr>",
      "<tr><td>un loup</td><td><p>a wolf</p></td></tr>",
      "<tr><td>un ours</td><td><p>a bear</p></td></tr>",
      "<tr><td>un phoque</td><td><p>a seal</p></td></tr>",
      "<tr><td>un sourire</td><td><p>=)</p></td></tr>",
      "<tr><td>deux et deux =</td><td><p>two and two =</p></td></tr>",
    ]
  })
}

test "an unusual spelling is kept if it's typed the same way throughout" with scenarios {
  cafe = "cafe\u{301}"
  file =
    "un {cafe} = a coffee\nle {cafe} = the coffee\nLe {cafe} = The coffee\nun cafe = no accent\n"
  with_lesson(file, () => {
    stdout = "card-1.svg: 4 sentences\n4 sentences on 1 card\n"
    expect run_command("in -o out") == CommandResult { stdout }
    card = read_file("out/card-1.svg") else panic("there's no card")
    expect card.contains(">{cafe}<") and not card.contains("\u{e9}")
  })
}
