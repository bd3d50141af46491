import ./deck
import ./label { piece_height }
import ./samples { Recipe, MeaningRows, sentences_from, lesson_of, meanings_of, written }

data Area { left: Int, right: Int, top: Int, bottom: Int }

fn Area.overlaps(self, other: Area) -> Bool {
  @left < other.right and other.left < @right and @top < other.bottom and other.top < @bottom
}

// The areas that the boxes and the stops cover.
fn areas_of(placement: Placement) -> List<Area> {
  boxes = placement.boxes.map(box => area_at(box.entry, box.width, box.height()))
  boxes + placement.stops.map(stop => area_at(stop, 2 * stop_radius, 2 * stop_radius))
}

fn area_at(entry: Point, width: Int, height: Int) -> Area {
  Area {
    left: entry.x,
    right: entry.x + width,
    top: entry.y - height / 2,
    bottom: entry.y + height / 2,
  }
}

fn Line.area(self) -> Area {
  Area {
    left: @from.x,
    right: @to.x,
    top: min(@from.y, @to.y) - 2,
    bottom: max(@from.y, @to.y) + 2,
  }
}

test "a frame with no branches is one straight row" {
  placement = place(deck.deal(lesson_of(written("I see it, we see it")), 10)[0].diagram, Map())
  expect placement.height == 2 * piece_height and placement.forks.is_empty()
  expect placement.lines.all(line => line.from.y == piece_height and line.to.y == piece_height)
}

test "nothing crosses, overlaps or sticks out" (
  first: Recipe,
  others: List<Recipe>,
  rows: MeaningRows,
) {
  meanings = each(Map(), meanings_of(rows))
  for card in deck.deal(lesson_of(sentences_from(first, others)), 10) {
    placement = place(card.diagram, meanings)
    areas = areas_of(placement)
    for at, area in areas {
      expect 0 <= area.left and area.right <= placement.width
      expect 0 <= area.top and area.bottom <= placement.height
      expect not areas[..at].any(other => area.overlaps(other))
      expect not placement.lines.any(line => area.overlaps(line.area()))
    }

    // Lines that are side by side span the same gap, so their ends show whether they cross.
    for at, a in placement.lines {
      expect a.from.x < a.to.x
      for b in placement.lines[..at].filter(b => a.from.x < b.to.x and b.from.x < a.to.x) {
        expect a != b and a.from.x == b.from.x and a.to.x == b.to.x and a.run_in == b.run_in
        expect (a.from.y - b.from.y) * (a.to.y - b.to.y) >= 0
      }
    }
  }
}
