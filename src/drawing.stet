// Draws a frame's boxes and lines as SVG. Shapes carry the meaning and colors only help, since
// cards are often printed in black and white.
import markup
import ./label { Label, meaning_row_height, meaning_size, piece_height, piece_size }
import ./placement { Line, PlacedBox, Placement, Point, stop_radius }

pub const ink = "#1d2b36"
pub const faint_ink = "#4f6272"

table Look  | fill: Str | edge: Str {
  word      | "#e4f1fb" | "#23618f"
  word_part | "#fff0cf" | "#a4620a"
}

// Puts each element on a line of its own.
pub fn lines_of(elements: [Html]) -> Html { Html.join(elements.map(element => on_a_line(element))) }

fn on_a_line(element: Html) -> Html { "\n{element}" }

fn curve(line: Line) -> Html {
  Line { from, to, run_in } = line
  bend_end = to.x - run_in
  middle = (from.x + bend_end) / 2
  "<path class='line' d='M {from.x} {from.y} C {middle} {from.y} {middle} {to.y} {bend_end} {to.y} H {to.x}'/>"
}

fn arrowhead(tip: Point) -> Html {
  "<path class='arrow' d='M {tip.x} {tip.y} l -11 -7 v 14 z' fill='{faint_ink}'/>"
}

// The knob of a jigsaw piece, which shows that a word part joins on to the piece before it.
pub fn knob(entry: Point) -> Html {
  look = Look.word_part
  outline = "M {entry.x + 1} {entry.y - 6} h -5 a 9 9 0 1 0 0 12 h 5"
  "<path class='knob' d='{outline}' fill='{look.fill}' stroke='{look.edge}' stroke-width='2'/>"
}

pub fn start_sign(center: Point) -> Html {
  """
    <g class='start' transform='translate({center.x} {center.y})'><circle r='14' fill='#23834b'/><path d='M -4 -7 l 11 7 l -11 7 z' fill='#fff'/></g>
    """
}

pub fn stop_sign(entry: Point) -> Html {
  side = 2 * stop_radius
  """
    <g class='stop' transform='translate({entry.x} {entry.y})'><rect y='{-stop_radius}' width='{side}' height='{side}' rx='4' fill='#c23b32'/></g>
    """
}

fn fork(at: Point) -> Html { "<circle cx='{at.x}' cy='{at.y}' r='4' fill='{faint_ink}'/>" }

// A meaning is small, faint and slanted, with no rule above it, so that it isn't taken for a piece.
fn label_text(shown: Label, center: Int, top: Int) -> Html {
  baseline = top + piece_height / 2 + piece_size * 35 / 100
  var rows: List<Html> = ["<text x='{center}' y='{baseline}'>{shown.piece.text}</text>"]
  for at, row in shown.meaning_rows {
    y = top + piece_height + 17 + at * meaning_row_height
    rows.push("""
      <text class='meaning' x='{center}' y='{y}' font-size='{meaning_size}' font-style='italic' fill='{faint_ink}'>{row}</text>
      """)
  }

  Html.join(rows)
}

fn word_box(box: PlacedBox) -> Html {
  joins_on = box.joins_on()
  look: Look = if joins_on { :word_part } else { :word }
  left = box.entry.x
  height = box.height()
  top = box.entry.y - height / 2

  var parts = List<Html>()
  parts.push("""
    <rect x='{left}' y='{top}' width='{box.width}' height='{height}' rx='9' fill='{look.fill}' stroke='{look.edge}' stroke-width='2'/>
    """)
  var y = top
  for at, shown in box.labels {
    if at > 0 {
      parts.push(
        "<path d='M {left + 10} {y} h {box.width - 20}' stroke='{look.edge}' opacity='0.3'/>"
      )
    }

    parts.push(label_text(shown, left + box.width / 2, y))
    y += shown.height()
  }

  parts.push(if joins_on { knob(box.entry) } else { arrowhead(box.entry) })
  "<g class='box'>{Html.join(parts)}</g>"
}

pub fn draw(placed: Placement, corner: Point) -> Html {
  lines = lines_of(placed.lines.map(curve))
  marks =
    lines_of(placed.forks.map(fork) + placed.stops.map(stop_sign) + [start_sign(placed.start)])
  """
    <g transform='translate({corner.x} {corner.y})' font-size='{piece_size}' text-anchor='middle'>
    <g fill='none' stroke='{faint_ink}' stroke-width='2.5'>{lines}
    </g>{marks}{lines_of(placed.boxes.map(word_box))}
    </g>
    """
}
