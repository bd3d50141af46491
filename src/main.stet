import cli
import io
import system
import ./lesson { LessonError }

// Merges a teacher's approved sentences into branching word boxes.
data Options {
  file: cli.File,  // the sentences, one on each line, as in: I walk|ed = its translation
}

Options is cli.Cli { file as "FILE" }

fn report(exit_code: u8, message: Str) -> u8 {
  io.report(exit_code, "frames: {system.unquoted_line(message)}")
}

fn report_lesson_error(error: LessonError) -> u8 {
  match error {
    :no_sentences => _ = report(1, "the file has no sentences")
    :mistakes(mistakes) => for mistake in mistakes {
      _ = report(1, "line {mistake.line}: {mistake.problem.message()}")
    }
  }

  1
}

fn main() -> u8 {
  options = cli.read<Options>("frames") catch e { return cli.report(e) }
  file = io.read(options.file.path()) catch e { return report(2, "{e}") }
  approved = lesson.parse(file) catch e { return report_lesson_error(e) }
  Console.print(approved.translations.size.with_noun("sentence", "sentences"))
  0
}
