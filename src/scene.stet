// The view along the canal: the boats and the boatwoman, in front of the scenery.
import extra/tui { Color, Frame }
import ./atlas { Line, Spot }
import ./boat { Boat }
import ./cargo { Weight }
import ./crew { Crew, Vessel }
import ./game { Game }
import ./picture { Picture, solid }
import ./scenery { ground_at, x_of }
import ./words

// A hull reaches this far on each side of its middle.
const hull_reach = 3

const her_paint: Color = :rgb(250, 204, 64)
const under_water: Color = :rgb(112, 78, 48)
const lettering: Color = :rgb(244, 238, 220)
const rope: Color = :rgb(240, 222, 180)
const alarm: Color = :rgb(255, 110, 90)

pub fn draw(edit frame: Frame, day: Game) {
  var view = scenery.around(day.walker, day.canal, day.minute, (frame.columns, frame.rows))
  for each in day.traffic.crews.filter(other => other.boat.spot.line == day.walker.line) {
    x = x_of(each.boat.spot) + crew_berth(day, each)
    deck = draw_boat(edit view, day, each.boat, x, crew_paint(each.vessel))
    view.write(x, deck, words.badge(each), lettering)
  }

  if seen_from(day.walker.line, day.barge.spot) is some(spot) {
    x = x_of(spot) + barge_berth(day)
    deck = draw_boat(edit view, day, day.barge, x, her_paint)
    if day.cargo is some(job) { draw_load(edit view, (x, deck), job.weight) }
    if day.is_towing { draw_rope(edit view, (x, deck + 1), day.walker) }
  }

  draw_walker(edit view, day.walker)
  view.show(edit frame)
}

table crew_paint(vessel: Vessel) -> Color {
  :dabchick => :rgb(110, 200, 170)
  :kestrel  => :rgb(232, 130, 80)
  :otter    => :rgb(150, 200, 90)
  :goliath  => :rgb(190, 140, 220)
}

// Two boats in a chamber lie end to end. These return how far each is from its middle.
fn crew_berth(day: Game, each: Crew) -> Int {
  spot = each.boat.spot
  together = day.traffic.crews.filter(other => other.boat.spot == spot)
  is_alone = together.size == 1 and day.barge.spot != spot
  if is_alone or spot.water() is not :chamber(_) { return 0 }
  forward = (hull_reach + 1) * each.heading()
  if together[0].vessel == each.vessel { forward } else { -forward }
}

fn barge_berth(day: Game) -> Int {
  beside = day.traffic.crews.first_where(each => each.boat.spot == day.barge.spot) else return 0
  0 - crew_berth(day, beside)
}

// Returns where to draw something while `line` is on show, so that a boat stays in sight as it
// follows her around a junction.
fn seen_from(line: Line, spot: Spot) -> Spot? {
  if spot.line == line { return spot }
  if line is :main {
    return if spot.at < game.rope_length { Spot { line, at: try spot.line.junction } } else { none }
  }

  behind = spot.distance(Spot { line, at: 0 })
  if behind <= game.rope_length { Spot { line, at: -behind } } else { none }
}

// Returns the y of its deck. A boat that's aground stands on the bed, with its hull out of the
// water.
fn draw_boat(edit view: Picture, day: Game, boat: Boat, x: Int, paint: Color) -> Int {
  basin = day.canal.basin(boat.spot.water())
  keel = max(basin.level() - boat.draught, basin.bed)
  deck = keel + boat.draught
  for y in keel..=deck {
    reach = if y == keel { hull_reach - 1 } else { hull_reach }
    color = if y < basin.level() { under_water } else { paint }
    view.fill((x - reach, x + reach + 1), (y, y + 1), solid(color))
  }

  for tip in [x - hull_reach, x + hull_reach] {
    view.fill((tip, tip + 1), (deck + 1, deck + 2), solid(paint))
  }

  if boat.is_aground(day.canal) { view.write(x, basin.bed - 2, "aground", alarm) }
  deck
}

table load_look(weight: Weight) -> (Int, Color) {
  :light    => (1, :rgb(236, 232, 214))
  :middling => (1, :rgb(190, 120, 190))
  :heavy    => (2, :rgb(168, 176, 190))
}

fn draw_load(edit view: Picture, deck: (Int, Int), weight: Weight) {
  (x, y) = deck
  (height, color) = load_look(weight)
  for layer in 1..=height {
    reach = hull_reach - layer
    view.fill((x - reach, x + reach + 1), (y + layer, y + layer + 1), solid(color))
  }
}

// `from` is the middle of the barge.
fn draw_rope(edit view: Picture, from: (Int, Int), walker: Spot) {
  (hand_x, hand_y) = (x_of(walker), ground_at(walker))
  bow = from.0 + hull_reach * (hand_x - from.0).sign()
  span = (hand_x - bow).abs()
  for i in 1..span {
    view.write(
      bow + i * (hand_x - bow).sign(),
      from.1 + (hand_y + 1 - from.1) * i / span,
      "·",
      rope,
    )
  }
}

fn draw_walker(edit view: Picture, walker: Spot) {
  (x, ground) = (x_of(walker), ground_at(walker))

  // She stands beside a gate or a sluice, so as not to hide it.
  beside = if walker.post() is none { x } else { x - 1 }
  view.fill((beside, beside + 1), (ground, ground + 2), solid(:rgb(226, 60, 70)))
  view.write(beside, ground + 2, "@", :rgb(255, 232, 200))
}
