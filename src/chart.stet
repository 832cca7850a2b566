// The whole network at a glance, at one column to a spot, with each stretch's depth and the water's
// account.
import extra/tui { Frame, Style }
import ./atlas { Line, Spot, Stretch, Wharf }
import ./game { Game }

pub const rows = 4

const margin = 2
const label_row = 1

table row_of(line: Line) -> Int {
  :woolpack => 0
  :main     => 2
  :colliery => 3
}

table label_place(stretch: Stretch) -> (Int, Int) {
  :millbrook => (0, label_row)
  :alder     => (13, label_row)
  :summit    => (29, label_row)
  :short     => (40, label_row)
  :nether    => (49, label_row)
  :saltby    => (60, label_row)
  :woolpack  => (47, row_of(:woolpack))
  :colliery  => (69, row_of(:colliery))
}

const deep_enough = Style { color: :cyan }
const too_shallow = Style { color: :red, bold: true }
const hers = Style { color: :yellow, bold: true }

pub fn draw(edit frame: Frame, day: Game) {
  for line in Line.all {
    for at in 0..line.length { draw_spot(edit frame, day, Spot { line, at }) }
  }

  draw_junctions(edit frame)
  draw_labels(edit frame, day)
  for each in day.traffic.crews {
    mark(edit frame, each.boat.spot, each.vessel.title.first_bytes(1), Style { color: :magenta })
  }

  if day.cargo is some(job) {
    mark(edit frame, job.to.spot(), "◆", Style { color: :green })
  }

  mark(edit frame, day.barge.spot, "B", hers)
  mark(edit frame, day.walker, "@", hers)
}

fn column_of(spot: Spot) -> Int {
  margin + spot.at + if spot.line.junction is some(junction) { junction + 1 } else { 0 }
}

fn mark(edit frame: Frame, spot: Spot, glyph: Str, style: Style) {
  frame.put(column_of(spot), row_of(spot.line), glyph, style)
}

fn draw_spot(edit frame: Frame, day: Game, spot: Spot) {
  match spot.water() {
    :chamber(site) => mark(edit frame, spot, if site.downhill > 0 { ">" } else { "<" }, Style {})
    _ if spot.wharf() is not none => mark(edit frame, spot, "■", Style {})
    :stretch(stretch) if day.canal.is_too_shallow(stretch, day.barge.draught) =>
      mark(edit frame, spot, "·", too_shallow)
    _ if spot.aqueduct() is not none => mark(edit frame, spot, "═", deep_enough)
    else => mark(edit frame, spot, "─", deep_enough)
  }
}

fn draw_junctions(edit frame: Frame) {
  for arm in Line.all {
    junction = Spot { line: :main, at: arm.junction else continue }
    is_above = row_of(arm) < row_of(:main)
    mark(edit frame, junction, if is_above { "┴" } else { "┬" }, deep_enough)
    frame.put(column_of(junction), row_of(arm), if is_above { "╭" } else { "╰" }, deep_enough)
    for row in row_of(arm) + 1..row_of(:main) {
      frame.put(column_of(junction), row, "│", deep_enough)
    }
  }
}

fn draw_labels(edit frame: Frame, day: Game) {
  for stretch in Stretch.all {
    (column, row) = label_place(stretch)
    frame.put(column, row, stretch.title, Style {})
    depth = day.canal.stretch(stretch).depth()
    if day.canal.is_too_shallow(stretch, day.barge.draught) {
      frame.append("!{depth}", too_shallow)
    } else {
      frame.append(" {depth}", Style { ..deep_enough, bold: true })
    }
  }

  // The other wharves share their names with their stretches.
  frame.put(column_of(Wharf.quarry.spot()) - 3, label_row, Wharf.quarry.title, Style {})

  water = day.canal
  account =
    "Water {water.held()} = {water.at_dawn} + springs {water.sprung} - spilled {water.spilled}"
  frame.put(1, rows - 1, account, Style { dim: true })
}
