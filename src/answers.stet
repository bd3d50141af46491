// Sets out the answer key, which has a section for each card with all of that card's sentences.
import markup
import ./deck { Card }
import ./drawing { lines_of }
import ./examples { Example }
import ./lesson { Lesson }
import ./page
import ./sentence { Piece, Sentence, spell }

pub const file_name = "answers.html"

// Every key begins with this. It differs from a card's, so that a renamed card isn't taken for one.
pub const signature =
  "<!-- An answer key made by Sentence Building Frames. A later run may remove this file. -->\n"

// Groups sentences by their first piece, each group by its second, and so on. Groups keep the order
// in which they're first met, and a sentence comes before any that extend it.
fn grouped(sentences: [Sentence]) -> List<Sentence> {
  claim is_permutation(result, sentences)

  // Groups are numbered from 1 as they're met, and each is known by its parent and its last piece.
  var numbers = Map<(Int, Piece), Int>(), paths = Map<Sentence, List<Int>>()
  for sentence in sentences {
    var path = List<Int>()
    for piece in sentence {
      path.push(numbers.get_or_insert((path.last() else 0, piece), numbers.size + 1))
    }

    paths[sentence] = path
  }

  sentences.sorted_by(sentence => paths[sentence][..])
}

// Reports whether each sentence that can be read on a card is listed once, with all of its own
// translations, and nothing else is.
spec fn are_answers_to(entries: [Example], card: Card, lesson: Lesson) -> Bool {
  (every sentence: Sentence {
    entries.map(entry => entry.sentence).count_of(sentence) == card.diagram.paths(sentence)
      and card.diagram.paths(sentence) <= 1
  })
    and every entry in entries {
      lesson.translations.get(entry.sentence) == entry.translations
    }
}

fn entries_for(card: Card, lesson: Lesson) -> List<Example> {
  proved require card.is_from(lesson)
  claim are_answers_to(result, card, lesson)

  // Splitting regroups a card's sentences, so they're first put back in the file's order.
  in_file_order = card.frame.sentences().sorted_by(sentence => {
    lesson.translations.position(sentence) else panic("a card's sentence isn't in the lesson")
  })

  sentences = grouped(in_file_order)
  entries =
    sentences.map(sentence => Example { sentence, translations: lesson.translations[sentence] })
  prove entries.map(entry => entry.sentence) == sentences
  entries
}

fn translation_line(translation: Str) -> Html { "<p>{translation}</p>" }

fn row(entry: Example) -> Html {
  translations = entry.translations.map(each => translation_line(each))
  "<tr><td>{spell(entry.sentence)}</td><td>{translations}</td></tr>"
}

// It has its own style, so that a key with no topics has no trace of them.
fn topic_heading(topic: Text?) -> Html {
  name = topic else return ""
  "<h2 class='topic' style='font-size: 15pt; margin: 0; white-space: break-spaces'>{name}</h2>"
}

fn section(title: Str, topic: Text?, number: Int, card_count: Int, entries: [Example]) -> Html {
  """
    <section>
    <h1>{title}</h1>{topic_heading(topic)}
    <h2>Card {number} of {card_count} · {entries.size.with_noun("sentence", "sentences")}</h2>
    <table>{lines_of(entries.map(row))}
    </table>
    </section>
    """
}

// Nothing may be wider than the page, or a browser would shrink or cut off the print. So the
// columns are fixed, and a word that's too wide for one is broken.
const style: Html = """
  <style>
  @page \{ margin: 15mm }
  body \{ font-family: Pigiarniq, Euphemia, 'Euphemia UCAS', 'Noto Sans Canadian Aboriginal', 'DejaVu Sans', sans-serif }
  body \{ font-size: 12pt; line-height: 1.4; overflow-wrap: anywhere }
  section + section \{ break-before: page }
  h1 \{ font-size: 18pt; margin-bottom: 0 }
  h2 \{ font-size: 12pt; font-weight: normal; margin-top: 0 }
  h1, td \{ white-space: pre-wrap }
  table \{ width: 100%; table-layout: fixed; border-collapse: collapse; font-size: inherit }
  tr \{ break-inside: avoid }
  td \{ padding: 3pt 6pt; border-top: 0.5pt solid #9fb1bf; vertical-align: top }
  p \{ margin: 0; padding-left: 1em; text-indent: -1em }
  </style>
  """

pub fn render(lesson: Lesson, cards: [Card]) -> Text {
  proved require every card in cards { card.is_from(lesson) }

  // Each card has a section, under its own topic and number.
  claim section.calls.size == cards.size
  claim before section(_, topic, number, of, entries) {
    number == section.calls.size + 1
      and of == cards.size
      and cards.get(number - 1) is some(card)
      and topic == card.topic(lesson.topics)
      and are_answers_to(entries, card, lesson)
  }

  // A later run will know it for a key.
  claim result.starts_with(signature)

  title = lesson.title else page.default_title
  var sections = List<Html>()
  for at, card in cards {
    topic = card.topic(lesson.topics)
    sections.push(section(title, topic, at + 1, cards.size, entries_for(card, lesson)))
  }

  html: Html = """
    <!doctype html>
    <meta charset='utf-8'>
    <title>Answer key</title>
    {style}
    <body>{lines_of(sections)}
    </body>
    """
  "{signature}{html.text()}\n"
}
