// Sets out the answer key, which has a section for each card with all of that card's sentences.
import markup
import ./deck { Card }
import ./drawing { lines_of }
import ./examples { Example }
import ./lesson { Lesson }
import ./page
import ./sentence { Piece, Sentence, spell }

pub const file_name = "answers.html"

// Every key begins with this. It differs from a card's, so that a renamed card isn't taken for one.
pub const signature =
  "<!-- An answer key made by Sentence Building Frames. A later run may remove this file. -->\n"

// Groups sentences by their first piece, each group by its second, and so on. Groups keep the order
// in which they're first met, and a sentence comes before any that extend it.
fn grouped(sentences: [Sentence]) -> List<Sentence> {
  // Groups are numbered from 1 as they're met, and each is known by its parent and its last piece.
  var numbers = Map<(Int, Piece), Int>(), paths = Map<Sentence, List<Int>>()
  for sentence in sentences {
    var path = List<Int>()
    for piece in sentence {
      path.push(numbers.get_or_insert((path.last() else 0, piece), numbers.size + 1))
    }

    paths[sentence] = path
  }

  sentences.sorted_by(sentence => paths[sentence][..])
}

fn entries_for(card: Card, lesson: Lesson) -> List<Example> {
  // Splitting regroups a card's sentences, so they're first put back in the file's order.
  in_file_order = card.frame.sentences().sorted_by(sentence => {
    lesson.translations.position(sentence) else panic("a card's sentence isn't in the lesson")
  })

  grouped(in_file_order)
    .map(sentence => Example { sentence, translations: lesson.translations[sentence] })
}

fn translation_line(translation: Str) -> Html { "<p>{translation}</p>" }

fn row(entry: Example) -> Html {
  translations = entry.translations.map(each => translation_line(each))
  "<tr><td>{spell(entry.sentence)}</td><td>{translations}</td></tr>"
}

fn section(title: Str, number: Int, card_count: Int, entries: [Example]) -> Html {
  """
    <section>
    <h1>{title}</h1>
    <h2>Card {number} of {card_count} · {entries.size.with_noun("sentence", "sentences")}</h2>
    <table>{lines_of(entries.map(row))}
    </table>
    </section>
    """
}

// Nothing may be wider than the page, or a browser would shrink or cut off the print. So the
// columns are fixed, and a word that's too wide for one is broken.
const style: Html = """
  <style>
  @page \{ margin: 15mm }
  body \{ font-family: Pigiarniq, Euphemia, 'Euphemia UCAS', 'Noto Sans Canadian Aboriginal', 'DejaVu Sans', sans-serif }
  body \{ font-size: 12pt; line-height: 1.4; overflow-wrap: anywhere }
  section + section \{ break-before: page }
  h1 \{ font-size: 18pt; margin-bottom: 0 }
  h2 \{ font-size: 12pt; font-weight: normal; margin-top: 0 }
  h1, td \{ white-space: pre-wrap }
  table \{ width: 100%; table-layout: fixed; border-collapse: collapse; font-size: inherit }
  tr \{ break-inside: avoid }
  td \{ padding: 3pt 6pt; border-top: 0.5pt solid #9fb1bf; vertical-align: top }
  p \{ margin: 0 }
  </style>
  """

pub fn render(lesson: Lesson, cards: [Card]) -> Text {
  title = lesson.title else page.default_title
  var sections = List<Html>()
  for at, card in cards {
    sections.push(section(title, at + 1, cards.size, entries_for(card, lesson)))
  }

  html: Html = """
    <!doctype html>
    <meta charset='utf-8'>
    <title>Answer key</title>
    {style}
    <body>{lines_of(sections)}
    </body>
    """
  "{signature}{html.text()}\n"
}
