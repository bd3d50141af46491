// These tests run the real main on a simulated machine. So do those in command/, which has a file
// for each subject, and uses the helpers here.
import server/scenarios { CommandResult, main_host, read_file, run_command }

pub fn with_lesson(text: Str, scene: fn()) {
  scenarios.run(main, autostart: false, files: [("in", text)], scene)
}

// Returns all that's in a folder, including any temporary file.
pub fn files_in(folder: Str) -> Map<Text, List<u8>> {
  main_host().edit_disk(disk => {
    var found = Map<Text, List<u8>>()
    for path, contents in disk.files {
      if path.strip_prefix("{folder}/") is some(name) { found[name] = contents }
    }

    found
  })
}

pub const three_sentences = "a x = 1\nb x = 2\nc x = 3\n"

pub const french_verbs = """
  Meaning: je = I
  Meaning: mange = eat, or am eating right at this moment
  Meaning: dors = sleep
  je mange = I eat
  je dors = I sleep
  """

const twenty_words = "My grandmother went out on the land with the dogs early in the morning to hunt caribou near the river"

pub fn long_then_short() -> Text {
  var file = "{twenty_words} = She went hunting.\n"
  for start in ["I eat", "I cook", "We eat", "We cook"] {
    for food in ["fish", "bannock"] { file.add("{start} {food} = {start} {food}.\n") }
  }

  file
}

test "saves the cards, and says what's on each" with scenarios {
  with_lesson(three_sentences, () => {
    stdout = "card-1.svg: 2 sentences\ncard-2.svg: 1 sentence\n3 sentences on 2 cards\n"
    expect run_command("in -o out --rows 2 --examples 1") == CommandResult { stdout }
    expect read_file("out/card-1.svg")?.count("class='example'") == 1
    expect read_file("out/card-2.svg")?.contains(">c x<") == true
  })
}

test "the example in README.md runs as it's shown there" with scenarios {
  file = """
    Title: Animals
    le loup dort = The wolf sleeps.
    le loup court = The wolf runs.
    le renard dort = The fox sleeps.
    le renard court = The fox runs.
    le corbeau vole = The raven flies.
    """
  with_lesson(file, () => {
    stdout = "card-1.svg: 5 sentences\n5 sentences on 1 card\n"
    expect run_command("in -o out/animals") == CommandResult { stdout }
  })
}

test "refuses options that make no sense" with scenarios {
  with_lesson(three_sentences, () => {
    expect run_command(each("in", "in -o out --rows 0", "in -o out --examples -1")).exit_code == 2
    expect run_command("in -o in").exit_code == 3 and read_file("in") == three_sentences
  })
}

test "refuses a file that's empty or missing" with scenarios {
  with_lesson("", () => {
    expect run_command("in -o out")
      == CommandResult { exit_code: 1, stderr: "frames: the file has no sentences\n" }
    expect run_command("x -o out")
      == CommandResult { exit_code: 2, stderr: "frames: \"x\": no such file or folder\n" }
  })
}
