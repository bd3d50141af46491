// These tests run the real main on a simulated machine.
import server/scenarios { CommandResult, run_command }

fn with_lesson(text: Str, scene: fn()) {
  scenarios.run(main, autostart: false, files: [("in", text)], scene)
}

test "counts the sentences" with scenarios {
  with_lesson("a b = x\na c = y\n", () => {
    expect run_command("in") == CommandResult { stdout: "2 sentences\n" }
  })
}

test "names each line that has a mistake" with scenarios {
  with_lesson("a|b = x\nab = y\nc\u{1b} = z\n", () => {
    stderr = """
      frames: line 2: line 1 divides this sentence differently
      frames: line 3: a card can't show the character U+001B

      """
    expect run_command("in") == CommandResult { exit_code: 1, stderr }
  })
}

test "refuses a file that's empty or missing" with scenarios {
  with_lesson("", () => {
    expect run_command("in")
      == CommandResult { exit_code: 1, stderr: "frames: the file has no sentences\n" }
    expect run_command("x")
      == CommandResult { exit_code: 2, stderr: "frames: \"x\": no such file or folder\n" }
  })
}
