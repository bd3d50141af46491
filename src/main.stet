import cli
import io
import system
import unix { Stderr }
import ./answers
import ./deck
import ./diagram { Rows }
import ./folder
import ./lesson { Lesson }
import ./mistakes { LessonError }
import ./page { Page }

// Merges a teacher's approved sentences into branching word boxes, and saves them as SVG cards.
data Options {
  file: cli.File,      // a line for each sentence, such as: niri|junga = I am eating
  out: cli.File,       // the folder for the cards, which replace any that are there
  rows: Rows = 10,     // the most pieces in one column of a card
  examples: Size = 3,  // how many translated examples a card has
  answers: Bool,       // also save answers.html, which lists each card's sentences and translations
}

Options is cli.Cli { file as "FILE", out as "-o --out FOLDER" }

fn report(exit_code: u8, message: Str) -> u8 {
  io.report(exit_code, "frames: {system.unquoted_line(message)}")
}

fn report_lesson_error(error: LessonError) -> u8 {
  match error {
    :no_sentences => _ = report(1, "the file has no sentences")
    :mistakes(mistakes) => for mistake in mistakes {
      _ = report(1, "line {mistake.line}: {mistake.problem.message()}")
    }
  }

  1
}

fn warn_of_small_print(name: Str, card: Page, has_topic: Bool) {
  (points, place) = match card.small_print() {
    some(:pieces(points)) => (points, "")
    some(:meanings(points)) => (points, " in its meanings")
    none => return
  }

  // It's rounded down, so that it never reads as the size that's large enough.
  size = ((points * 10.0).floor() / 10.0).to_fixed(1)
  texts = if card.meaning_points is none { "sentences" } else { "sentences or meanings" }
  heading = if has_topic { "title, topic" } else { "title" }
  advice = "try shorter {texts}, fewer --rows or --examples, or a shorter {heading} or translations"
  _ = report(0, "{name} has small print ({size} points){place}, so {advice}")
}

fn warn_of_missing_meanings(approved: Lesson) {
  if approved.meanings.is_empty() { return }
  pieces = approved.unexplained_pieces().map(lesson.write_piece)
  if pieces.is_empty() { return }

  // `report` would show a direction mark by its code, and that piece couldn't then be copied into a
  // Meaning line. This is safe, since a file with a control character is refused.
  _ = Stderr.write("frames: there's no meaning for: {pieces.join(" ")}\n")
}

fn count_of(sentences: Int) -> Text { sentences.with_noun("sentence", "sentences") }

fn main() -> u8 {
  claim never uses files except [files.read, folder.replace_cards]

  // What's saved is each card that was dealt from the teacher's file, with the options given,
  // and the key to those same cards if it was asked for.
  claim before folder.replace_cards(path, files, key) {
    any cli.read<Options>(_, _, _, _, _) returned options {
      path == options.out.path() and any io.read(from, _) returned file {
        from == options.file.path() and any lesson.parse(parsed) returned approved {
          parsed == file and any deck.deal(dealt, rows) returned cards {
            identical(dealt, approved)
              and rows == options.rows
              and (key is not none) == options.answers
              and (key is none or key == answers.render(approved, cards))
              and files.size == cards.size
              and every at, svg in files {
                svg == page.render(approved, cards, at, options.examples).svg
              }
          }
        }
      }
    }
  }

  options = cli.read<Options>("frames") catch e { return cli.report(e) }
  file = io.read(options.file.path()) catch e { return report(2, "{e}") }
  approved = lesson.parse(file) catch e { return report_lesson_error(e) }
  cards = deck.deal(approved, options.rows)
  pages = List.filled_by(cards.size, at => page.render(approved, cards, at, options.examples))
  key: Text? = if options.answers { answers.render(approved, cards) } else { none }
  folder.replace_cards(options.out.path(), pages.map(each => each.svg), key) catch e {
    return match e {
      folder.NotOurs(other) =>
        report(3, "{other.name} wasn't made by this program, so move it or choose another folder")
      folder.EditedKey(_) =>
        report(3, "{answers.file_name} is an edited key, so rename it or remove it")
      io.Error(reason) => report(3, "couldn't save the cards: {reason}")
    }
  }

  for at, card in cards {
    name = folder.card_name(at + 1, cards.size)
    topic = card.topic(approved.topics)
    ending = topic.map(typed => " ({typed})") else ""
    Console.print("{name}: {count_of(card.sentence_count())}{ending}")
    warn_of_small_print(name, pages[at], topic is not none)
  }

  warn_of_missing_meanings(approved)
  total = count_of(approved.translations.size)
  if options.answers { Console.print("{answers.file_name}: {total}") }
  Console.print("{total} on {cards.size.with_noun("card", "cards")}")
  0
}
