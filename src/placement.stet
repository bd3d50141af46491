// Gives a diagram's nodes their sizes and positions, in pixels from its top left corner.
import ./diagram { Column, Diagram, Node }
import ./label { Label }
import ./lesson { Meanings }
import ./ordering

pub const stop_radius = 11
const box_padding = 18
const min_box_width = 64
const vertical_gap = 18

// Neighboring lines are 26 pixels apart or more, top to bottom. At this slope that's still 5 from
// side to side, which is twice a line's width.
const max_slope = 5

pub data Point { x: Int, y: Int }

// The last `run_in` pixels are level, so that the line meets an arrowhead or a knob head on.
pub data Line { from: Point, to: Point, run_in: Int = 0 }

// Lines arrive at `entry`, in the middle of the left side, and leave from the opposite point.
pub data PlacedBox { labels: List<Label>, entry: Point, width: Int }

pub fn PlacedBox.height(self) -> Int { @labels.sum(each => each.height()) }

pub fn PlacedBox.joins_on(self) -> Bool { @labels[0].piece.joins_on }

pub data Placement {
  width: Int,
  height: Int,
  start: Point,
  boxes: List<PlacedBox> = [],
  lines: List<Line> = [],
  forks: List<Point> = [],  // where lines part or meet, apart from at a box
  stops: List<Point> = [],
}

fn node_width(node: Node, meanings: Meanings) -> Int {
  match node.shape {
    :junction | :wire => 0
    :stop => 2 * stop_radius
    :box(pieces) => {
      var widest = min_box_width
      for piece in pieces {
        widest = max(widest, Label.of(piece, meanings).width() + 2 * box_padding)
      }

      widest
    }
  }
}

// How far a node reaches above and below its line.
fn reach(node: Node, meanings: Meanings) -> Int {
  match node.shape {
    :junction | :wire => 4
    :stop => stop_radius
    :box(pieces) => pieces.sum(piece => Label.of(piece, meanings).height()) / 2
  }
}

// Neighbors that press against each other, and so move as one.
data Cluster { total: Int, count: Int }

fn Cluster.level(self) -> Int { @total.floor_div(@count) }

// Returns a level for each node that's as near as it can be to the one that it wants, while the
// nodes keep their order and a gap between them.
fn spread(reaches: [Int], wanted: [Int]) -> List<Int> {
  var offsets: List<Int> = [0], clusters = List<Cluster>()
  for at in 1..reaches.size {
    offsets.push(offsets[at - 1] + reaches[at - 1] + vertical_gap + reaches[at])
  }

  for at, level in wanted {
    var cluster = Cluster { total: level - offsets[at], count: 1 }
    while clusters.last() is some(above) and above.level() > cluster.level() {
      cluster = Cluster { total: above.total + cluster.total, count: above.count + cluster.count }
      _ = clusters.pop()
    }

    clusters.push(cluster)
  }

  levels = clusters.flat_map(cluster => List.filled(cluster.count, cluster.level()))
  List.filled_by(levels.size, at => levels[at] + offsets[at])
}

fn sources_of(columns: [Column], at: Size) -> ordering.Lines {
  before = if at == 0 { [] } else { columns[at - 1].map(node => node.next) }
  ordering.turned_around(before, columns[at].size)
}

// Puts each node level with the nodes that lead to it, as far as there's room.
fn levels_of(columns: [Column], meanings: Meanings) -> List<List<Int>> {
  var levels: List<List<Int>> = [[0]], top = 0
  for at in 1..columns.size {
    wanted = sources_of(columns, at).map(sources => {
      sources.sum(source => levels[at - 1][source]).floor_div(sources.size)
    })

    reaches = columns[at].map(node => reach(node, meanings))
    levels.push(spread(reaches, wanted))
    top = min(top, levels[at][0] - reaches[0])
  }

  levels.map(column => column.map(level => level - top))
}

// Lines that climb further get more room, so that they stay easy to tell apart.
fn gap_after(columns: [Column], levels: [List<Int>], at: Size) -> Int {
  var climb = 0
  for place, node in columns[at] {
    for next in node.next {
      climb = max(climb, (levels[at][place] - levels[at + 1][next]).abs())
    }
  }

  // In the middle, a curve is twice as steep as a straight line would be.
  max(14 + 5 * climb.isqrt(), (2 * climb).ceil_div(max_slope)) + run_in_after(at)
}

// Only the even columns, which hold the junctions, lead to boxes.
fn run_in_after(column: Size) -> Int {
  if column % 2 == 0 { 20 } else { 0 }
}

pub fn place(diagram: Diagram, meanings: Meanings) -> Placement {
  claim every box in result.boxes {
    every shown in box.labels { shown.is_true_to(meanings) }
  }

  columns = diagram.columns
  levels = levels_of(columns, meanings)
  var placement = Placement { width: 0, height: 0, start: Point { x: 0, y: levels[0][0] } }
  var left = 0
  for at, column in columns {
    widths = column.map(node => node_width(node, meanings))
    right = left + (widths.max() else panic("a column is empty"))
    next_left = right + gap_after(columns, levels, at)
    sources = sources_of(columns, at)
    for place, node in column {
      entry = Point { x: left, y: levels[at][place] }
      exit = Point { ..entry, x: right }
      match node.shape {
        :box(pieces) => {
          labels = pieces.map(piece => Label.of(piece, meanings))
          placement.boxes.push(PlacedBox { labels, entry, width: right - left })
        }
        :stop => placement.stops.push(entry)
        :junction | :wire => {
          if entry != exit { placement.lines.push(Line { from: entry, to: exit }) }
          if sources[place].size > 1 { placement.forks.push(entry) }
          if node.next.size > 1 and at > 0 { placement.forks.push_unique(exit) }
        }
      }

      for next in node.next {
        to = Point { x: next_left, y: levels[at + 1][next] }
        placement.lines.push(Line { from: exit, to, run_in: run_in_after(at) })
      }

      placement.height = max(placement.height, entry.y + reach(node, meanings))
    }

    placement.width = right
    left = next_left
  }

  placement
}
