// Sets out a practice card: a heading, the frame, some translated examples and a legend.
import markup
import ./deck { Card }
import ./drawing { faint_ink, ink, lines_of }
import ./examples { Example }
import ./label
import ./lesson { Lesson }
import ./measure
import ./placement { Point }
import ./sentence { spell, spelling_of }

// Every card's file begins with this, which is how an old card is told from anyone else's file.
pub const signature =
  "<!-- Made by Sentence Building Frames. A later run may replace this file. -->\n"

// Windows and macOS come with Euphemia, and the others have syllabics too.
pub const fonts =
  "Pigiarniq, Euphemia, 'Euphemia UCAS', 'Noto Sans Canadian Aboriginal', 'DejaVu Sans', sans-serif"

pub const default_title = "Build a sentence"

const printed_points = 720.0  // in a card's width of 10 inches
const margin = 48
const min_width = 1000  // of what's inside the margins
const badge_width = 260
const column_gap = 36
const legend_height = 44
const border_inset = 8
const foot_padding = 16  // between the line under the frame and the examples

// Room for the start sign, and to keep the frame clear of what's above and below it.
const frame_padding = 28

const example_gap = 6

// The indent is for a row that continues the one above, so that it isn't taken for a new sentence.
table Style   | size: Int | color: Str | leading: Int | indent: Int {
  title       | 34        | ink        | 44           | 0
  topic       | 28        | ink        | 38           | 0
  card_number | 18        | faint_ink  | 28           | 0
  example     | 24        | ink        | 34           | 40
  translation | 21        | faint_ink  | 34           | 40
}

// A part of the card, which is drawn from its own top left corner.
data Block { svg: Html, width: Int, height: Int }

fn Block.at(self, x: Int, y: Int) -> Html { "<g transform='translate({x} {y})'>{@svg}</g>" }

fn Block.shrunk_to(self, width: Int) -> Block {
  if @width <= width { return self }
  Block { ..self, svg: "<g transform='scale({F64(width) / F64(@width)})'>{@svg}</g>", width }
}

fn Block.above(self, other: Block) -> Block {
  Block {
    svg: lines_of([@svg, other.at(0, @height)]),
    width: max(@width, other.width),
    height: @height + other.height,
  }
}

// A block of text, and whether any of its rows is indented because it continues the one above.
data Passage { block: Block, has_indent: Bool }

fn paragraph(texts: [Text], style: Style, max_width: Int) -> Passage {
  var rows = List<Html>(), width = 0, has_indent = false
  for text in texts {
    for at, row in measure.wrap(text, style.size, max_width, style.indent) {
      indent = if at == 0 { 0 } else { style.indent }

      // An attribute whose value is none is left out, and SVG then puts the row at 0.
      x: Int? = if indent == 0 { none } else { indent }
      baseline = rows.size * style.leading + style.leading * 3 / 4
      rows.push("""
        <text class='{style.name}' x='{x}' y='{baseline}' font-size='{style.size}' fill='{style.color}'>{row}</text>
        """)
      width = max(width, indent + measure.width(row, style.size))
      has_indent = has_indent or indent > 0
    }
  }

  block = Block { svg: Html.join(rows), width, height: rows.size * style.leading }
  Passage { block, has_indent }
}

fn heading(title: Text?, topic: Text?, number: Int, card_count: Int, width: Int) -> Block {
  beside_badge = width - badge_width - column_gap
  var names = paragraph([title else default_title], :title, beside_badge).block
  if topic is some(name) {
    names = names.above(paragraph([name], :topic, beside_badge).block)
  }

  numbering = paragraph(["Card {number} of {card_count}"], :card_number, width).block

  // The badge is drawn apart, but the heading's width keeps room for it beside the names.
  Block { ..names.above(numbering), width: names.width + column_gap + badge_width }
}

fn badge(sentence_count: Int, right: Int) -> Html {
  count = sentence_count.with_noun("sentence", "sentences")
  """
    <rect x='{right - badge_width}' y='{margin}' width='{badge_width}' height='48' rx='24' fill='{ink}'/>
    <text class='count' x='{right - badge_width / 2}' y='{margin + 32}' font-size='22' text-anchor='middle' fill='#fff'>{count}</text>
    """
}

fn first_column_limit(width: Int) -> Int { width * 3 / 5 }

fn spelled_out(example: Example, width: Int) -> Passage {
  paragraph([spell(example.sentence)], :example, first_column_limit(width))
}

// Puts an example on the left and its translations on the right, below it if a word is in their
// way.
fn example_row(example: Example, second_column: Int, width: Int) -> Passage {
  claim paragraph.calls.size == 2
  claim before paragraph(texts, style, _) {
    if style is :example {
      texts.size == 1 and texts[0] == spelling_of(example.sentence)
    } else {
      texts == example.translations
    }
  }

  spelling = spelled_out(example, width)
  translations = paragraph(example.translations, :translation, width - second_column)

  // A word of many parts can be wider than the card, and a break in it would be read as a space.
  left = spelling.block.shrunk_to(width)
  right = translations.block
  right_top = if left.width + column_gap > second_column { left.height } else { 0 }
  block = Block {
    svg: "{left.svg}{right.at(second_column, right_top)}",
    width: max(left.width, second_column + right.width),
    height: max(left.height, right_top + right.height) + example_gap,
  }

  Passage { block, has_indent: spelling.has_indent or translations.has_indent }
}

fn rule(y: Int, width: Int) -> Html {
  "<path class='rule' d='M 0 {y} H {width}' stroke='#9fb1bf' stroke-width='1'/>"
}

fn example_table(shown: [Example], width: Int) -> Block {
  claim before example_row(example, _, _) { shown.get(example_row.calls.size) == example }
  claim example_row.calls.size == shown.size

  var widest = 0
  for example in shown {
    widest = max(widest, spelled_out(example, width).block.width)
  }

  second_column = min(widest, first_column_limit(width)) + column_gap

  var rows = List<Passage>(), table_width = 0
  for example in shown {
    row = example_row(example, second_column, width)
    table_width = max(table_width, row.block.width)
    rows.push(row)
  }

  is_ruled = rows.any(row => row.has_indent)
  var parts = List<Html>(), height = 0
  for at, row in rows {
    if is_ruled and at > 0 {
      parts.push(rule(height - example_gap / 2, max(width, table_width)))
    }

    parts.push(row.block.at(0, height))
    height += row.block.height
  }

  Block { svg: lines_of(parts), width: table_width, height }
}

// Where each of the legend's signs is drawn, and where the words that explain it begin.
table LegendEntry | sign_x: Int | words_x: Int | words: Str {
  start           | 14          | 38           | "Follow a line to the right. Take one piece from each box."
  stop            | 530         | 562          | "Stop here."
  word_part       | 694         | 708          | "Join on, with no space."
}

const legend_signs_y = 30    // from the legend's top
const legend_words_drop = 6  // from the middle of a sign down to its words' baseline

fn legend_entry(entry: LegendEntry) -> Html {
  place = Point { x: entry.sign_x, y: 0 }
  sign = match entry {
    :start => drawing.start_sign(place)
    :stop => drawing.stop_sign(place)
    :word_part => drawing.knob(place)
  }

  "{sign}<text x='{entry.words_x}' y='{legend_words_drop}'>{entry.words}</text>"
}

// The legend's class is 'key', as it is on every card that has been saved.
fn legend(has_word_parts: Bool, top: Int) -> Html {
  word_parts: Html = if has_word_parts { legend_entry(:word_part) } else { "" }
  """
    <g class='key' transform='translate({margin} {top + legend_signs_y})' font-size='16' fill='{faint_ink}'>
    {legend_entry(:start)}
    {legend_entry(:stop)}
    {word_parts}
    </g>
    """
}

// Returns the height that the frame needs, once it's shrunk to this width if it's wider.
fn frame_height(placed: placement.Placement, width: Int) -> Int {
  height = placed.height + 2 * frame_padding
  min(height, (height * width).ceil_div(placed.width + 2 * frame_padding))
}

// Returns the fewest pixels, in a ratio of 4 to 3, that hold the text and the frame's height.
fn card_size(placed: placement.Placement, text_width: Int, text_height: Int) -> (Int, Int) {
  var unit = (2 * margin + text_width).ceil_div(4)
  loop {
    // A wider card shrinks its frame less, and so may need to be taller again.
    needed_height = 2 * margin + text_height + frame_height(placed, 4 * unit - 2 * margin)
    if needed_height <= 3 * unit { return (4 * unit, 3 * unit) }
    unit = needed_height.ceil_div(3)
  }
}

// Enlarges a small frame and shrinks a wide one, given at least the room that `frame_height` says.
fn frame_scale(placed: placement.Placement, width: Int, height: Int) -> F64 {
  full_width = placed.width + 2 * frame_padding

  // This isn't rounded to a whole percent, which would be 0 for a very wide frame.
  if full_width > width { return F64(width) / F64(full_width) }
  percent = min(100 * width / full_width, 100 * height / (placed.height + 2 * frame_padding))
  F64(min(150, percent)) / 100.0
}

fn centered_frame(placed: placement.Placement, center: Point, scale: F64) -> Html {
  picture = drawing.draw(placed, Point { x: -placed.width / 2, y: -placed.height / 2 })
  """
    <g class='frame' transform='translate({center.x} {center.y}) scale({scale})'>
    {picture}
    </g>
    """
}

// Returns the size on paper of text in a frame.
fn points_of(font_size: Int, scale: F64, card_width: Int) -> F64 {
  F64(font_size) * scale * printed_points / F64(card_width)
}

// A card's file, and the sizes at which its pieces and any meanings print.
pub data Page { svg: Text, piece_points: F64, meaning_points: F64? }

// Holds the size of what's too small. If both are, it's the pieces that are reported.
pub type SmallPrint = pieces(F64) | meanings(F64)

pub fn Page.small_print(self) -> SmallPrint? {
  if @piece_points < 10.0 { return :pieces(@piece_points) }
  if @meaning_points is some(points) and points < 8.0 { :meanings(points) } else { none }
}

// Sets out `cards[at]`. Every card prints at 10 by 7.5 inches, which fits on Letter and A4 paper,
// so one with more on it is drawn smaller. But a wide frame shrinks alone.
pub fn render(lesson: Lesson, cards: [Card], at: Size, example_count: Size) -> Page {
  require at < cards.size
  proved require cards[at].is_from(lesson)

  // The frame, the number of sentences and the examples all come from the same card.
  claim before placement.place(drawn, meanings) {
    drawn == cards[at].diagram and meanings == lesson.meanings
  }

  claim before badge(count, _) { count == cards[at].sentence_count() }
  claim before example_table(shown, _) { examples.suit(shown, cards[at], lesson, example_count) }
  claim before heading(title, topic, number, of, _) {
    title == lesson.title
      and topic == cards[at].topic(lesson.topics)
      and number == at + 1
      and of == cards.size
  }

  claim placement.place called and badge called and example_table called and heading called

  // A later run will know it for a card.
  claim result.svg.starts_with(signature)

  card = cards[at]
  placed = placement.place(card.diagram, lesson.meanings)
  head = heading(lesson.title, card.topic(lesson.topics), at + 1, cards.size, min_width)
  foot = example_table(examples.for_card(card, lesson, example_count), min_width)

  foot_height = foot_padding + foot.height + legend_height
  text_width = max(min_width, max(head.width, foot.width))
  (width, height) = card_size(placed, text_width, head.height + foot_height)

  frame_top = margin + head.height
  foot_top = height - margin - foot_height
  examples_top = foot_top + foot_padding
  center = Point { x: width / 2, y: (frame_top + foot_top) / 2 }
  scale = frame_scale(placed, width - 2 * margin, foot_top - frame_top)
  svg: Html = """
    <svg xmlns='http://www.w3.org/2000/svg' width='10in' height='7.5in' viewBox='0 0 {width} {height}' font-family='{fonts}' fill='{ink}' xml:space='preserve'>
    <rect x='{border_inset}' y='{border_inset}' width='{width - 2 * border_inset}' height='{height - 2 * border_inset}' rx='24' fill='#fff' stroke='#9fb1bf' stroke-width='3'/>
    {head.at(margin, margin)}
    {badge(card.sentence_count(), width - margin)}
    {centered_frame(placed, center, scale)}
    <path d='M {margin} {foot_top} H {width - margin}' stroke='#c9d5de' stroke-width='2'/>
    {foot.at(margin, examples_top)}
    {legend(placed.boxes.any(box => box.joins_on()), examples_top + foot.height)}
    </svg>
    """
  has_meanings = placed.boxes.any(box => box.labels.any(each => each.meaning_rows.size > 0))
  Page {
    svg: "{signature}{svg.xml()}\n",
    piece_points: points_of(label.piece_size, scale, width),
    meaning_points: if has_meanings { points_of(label.meaning_size, scale, width) } else { none },
  }
}
