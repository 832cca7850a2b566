// One line of the canal in cross section: its sky, its land, its water and its locks.
//
// A pixel is one mark high, so the picture's y is a level.
import extra/tui { Color }
import ./atlas { Aqueduct, Line, Site, Spot, Spring, Stretch, Wharf }
import ./canal { Canal }
import ./game { day_length }
import ./lock { End }
import ./picture { Paint, Picture, solid }

// A chamber is drawn wider than other spots, so that two boats fit in it end to end.
const spot_width = 4
const chamber_extra = 8
const chamber_reach = spot_width + chamber_extra / 2

// How far a towpath is above its stretch's bed.
const bank_height = 8

const earth = Paint { color: :rgb(84, 62, 42), texture: '░', ink: :rgb(98, 74, 50) }
const stone = Paint { color: :rgb(140, 134, 122), texture: '▒', ink: :rgb(118, 112, 102) }
const water = Paint { color: :rgb(36, 104, 170), texture: '~', ink: :rgb(66, 134, 196) }
const far_bank = Paint { color: :rgb(58, 66, 50) }
const lock_wall = Paint { color: :rgb(74, 72, 72) }
const open_gate = Paint { color: :rgb(60, 52, 46) }
const timber = solid(:rgb(196, 140, 70))
const towpath = solid(:rgb(122, 160, 76))
const roof = solid(:rgb(176, 82, 60))
const foam: Color = :rgb(214, 236, 255)
const lettering: Color = :rgb(244, 238, 220)

// Returns the colors of the sky and of the hills.
table light(hours_since_dawn: Int) -> (Color, Color) {
  0       => (:rgb(72, 62, 112), :rgb(44, 54, 80))
  1 or 16 => (:rgb(140, 92, 110), :rgb(70, 72, 88))
  2 or 15 => (:rgb(92, 112, 160), :rgb(58, 88, 100))
  3..=14  => (:rgb(70, 124, 180), :rgb(58, 104, 112))
  else    => (:rgb(36, 36, 76), :rgb(26, 34, 54))
}

// Each spillway is on its own stretch's line.
table spillway_spot(stretch: Stretch) -> Spot {
  :millbrook => Spot { line: :main, at: 5 }
  :alder     => Spot { line: :main, at: 11 }
  :summit    => Spot { line: :main, at: 35 }
  :short     => Spot { line: :main, at: 42 }
  :nether    => Spot { line: :main, at: 52 }
  :saltby    => Spot { line: :main, at: 58 }
  :woolpack  => Spot { line: :woolpack, at: 13 }
  :colliery  => Spot { line: :colliery, at: 10 }
}

// Returns the x of a spot's middle.
pub fn x_of(spot: Spot) -> Int {
  spot.at * spot_width + Site.all.sum(site => {
    if site.line == spot.line { ((spot.at - site.at).sign() + 1) * chamber_extra / 2 } else { 0 }
  })
}

// Returns the y that someone on the towpath stands at.
pub fn ground_at(spot: Spot) -> Int {
  bank_height + match spot.water() {
    :chamber(site) => site.upper.bed
    _ if spot.post() is some(post) and post.gear is :gate => post.site.upper.bed
    :stretch(stretch) => stretch.bed
  }
}

// Returns a picture of the line that `focus` is on, as nearly centered on it as the line allows.
pub fn around(focus: Spot, canal: Canal, minute: Int, size: (Size, Size)) -> Picture {
  (columns, rows) = size
  line = focus.line
  (first, last) = (x_of(Spot { line, at: -4 }), x_of(Spot { line, at: line.length + 2 }))
  left = if last - first <= columns {
    (first + last - columns) / 2
  } else {
    (x_of(focus) - columns / 2).clamp(first, last - columns)
  }

  // Spare rows are shared between the sky and the earth.
  bottom = -2 - 2 * (max(rows - 14, 0) / 3)
  (sky, hills) = light(minute / 60)
  var view = Picture.new(left, bottom, columns, rows, Paint { color: sky })
  draw_sky(edit view, minute, hills)
  for at in left.floor_div(spot_width) - 12..=(left + columns) / spot_width + 1 {
    draw_spot(edit view, Spot { line, at }, canal)
  }

  for site in Site.all.filter(each => each.line == line) { draw_lock(edit view, site, canal) }
  for span in Aqueduct.all.filter(each => each.line == line) { draw_arches(edit view, span, hills) }
  draw_landmarks(edit view, line, canal)
  view
}

fn draw_sky(edit view: Picture, minute: Int, hills: Color) {
  sun_x = view.left + view.columns * minute / day_length
  sun_y = view.top() - 2 - (2 * minute - day_length).pow(2) * 14 / day_length.pow(2)
  view.fill((sun_x - 1, sun_x + 2), (sun_y, sun_y + 2), solid(:rgb(232, 150, 48)))

  // The hills are far off, so they slide past at a third of the speed.
  for x in view.left..view.left + view.columns {
    along = F64(x - view.left * 2 / 3)
    height = 15.0 + 3.0 * (along / 13.0).sin() + 2.0 * (along / 5.3).sin()
    view.fill((x, x + 1), (view.bottom, height.to_int_clamped(0, 20)), Paint { color: hills })
  }
}

fn draw_spot(edit view: Picture, spot: Spot, canal: Canal) {
  x = x_of(spot)
  xs = (x - spot_width / 2, x + spot_width / 2)
  ground = ground_at(spot)
  basin = canal.basin(spot.water())
  is_land = spot.at >= spot.line.length or (spot.line is :main and spot.at < 0)
  if is_land {
    view.fill(xs, (view.bottom, ground), earth)
  } else {
    view.fill(xs, (basin.bed, ground), far_bank)
    view.fill(xs, (basin.bed, basin.level()), water)
    view.fill(xs, (view.bottom, basin.bed), if spot.aqueduct() is none { earth } else { stone })
  }

  view.fill(xs, (ground - 1, ground), towpath)
}

fn draw_lock(edit view: Picture, site: Site, canal: Canal) {
  x = x_of(site.chamber())
  xs = (x - chamber_reach, x + chamber_reach + 1)
  ground = ground_at(site.chamber())
  here = canal.lock(site)
  view.fill(xs, (view.bottom, here.chamber.bed), earth)
  view.fill(xs, (here.chamber.bed - 1, site.upper.bed), stone)
  view.fill(xs, (here.chamber.bed, ground), lock_wall)
  view.fill(xs, (here.chamber.bed, here.chamber.level()), water)
  view.fill(xs, (ground - 1, ground), solid(stone.color))
  view.write(x, ground + 4, site.title, lettering)
  for end in End.all { draw_gear(edit view, site, end, canal) }
}

fn draw_gear(edit view: Picture, site: Site, end: End, canal: Canal) {
  here = canal.lock(site)
  outside = canal.stretch(site.outside(end))
  (gate, sluice) = (site.spot(end, :gate), site.spot(end, :sluice))
  (x, ground) = (x_of(gate), ground_at(gate))
  view.fill((x, x + 1), (here.chamber.bed, outside.bed), stone)
  if here.is_open(end) {
    view.fill((x, x + 1), (outside.level(), ground - 1), open_gate)
    view.write(x, ground, "/", timber.color)
  } else {
    view.fill((x, x + 1), (outside.bed, ground), timber)
    view.write(x, ground, "━┳━", timber.color)
  }

  is_up = here.setting(end) is :sluice_up
  view.write(x_of(sluice), ground_at(sluice), if is_up { "║" } else { "╬" }, lettering)
  if not is_up { return }
  view.write(x_of(sluice), ground_at(sluice) + 2, "╬", lettering)

  // The water boils up on the side that it's running to.
  outward = (x_of(sluice) - x).sign()
  if here.chamber.level() > outside.level() {
    view.write(x + 2 * outward, outside.bed, "°o°", foam)
  } else if here.chamber.level() < outside.level() {
    view.write(x - 2 * outward, here.chamber.bed, "°o°", foam)
  }
}

fn draw_landmarks(edit view: Picture, line: Line, canal: Canal) {
  for wharf in Wharf.all.filter(each => each.line == line) { draw_wharf(edit view, wharf) }
  for spring in Spring.all.filter(each => each.line == line) {
    spot = Spot { line, at: spring.at }
    (x, ground) = (x_of(spot), ground_at(spot))
    view.fill((x, x + 1), (canal.stretch(spring.stretch).level(), ground), solid(water.ink))
    view.write(x, ground, "spring", foam)
  }

  for stretch in Stretch.all.filter(each => spillway_spot(each).line == line) {
    x = x_of(spillway_spot(stretch))
    lip = stretch.bed + atlas.full_depth
    view.fill((x - 1, x + 2), (lip, lip + 1), solid(:rgb(16, 20, 20)))
    view.write(x, stretch.bed - 2, "spillway", stone.color)
  }

  for arm in Line.all {
    junction = Spot { line: :main, at: arm.junction else continue }
    ground = ground_at(junction)
    if line is :main {
      draw_signpost(edit view, x_of(junction), ground, "↕ {arm.title}")
    }

    if line == arm {
      draw_signpost(edit view, -2 * spot_width, ground, "← {Line.main.title}")
    }
  }
}

fn draw_arches(edit view: Picture, span: Aqueduct, hills: Color) {
  from = Spot { line: span.line, at: span.from }
  (first, last) = (x_of(from), x_of(Spot { ..from, at: span.to }))
  bed = ground_at(from) - bank_height
  valley = Paint { color: hills }
  for x in first + 2..last by 2 * spot_width {
    view.fill((x - 3, x + 3), (view.bottom, bed - 3), valley)
    view.fill((x - 2, x + 2), (bed - 3, bed - 2), valley)
  }

  view.write((first + last) / 2, ground_at(from) + 4, span.title, lettering)
}

fn draw_wharf(edit view: Picture, wharf: Wharf) {
  (x, ground) = (x_of(wharf.spot()), ground_at(wharf.spot()))
  view.fill((x - 3, x + 4), (ground, ground + 3), stone)
  view.fill((x - 4, x + 5), (ground + 3, ground + 4), roof)
  view.fill((x - 1, x + 2), (ground, ground + 4), lock_wall)
  view.write(x, ground + 4, wharf.title, lettering)
}

fn draw_signpost(edit view: Picture, x: Int, ground: Int, text: Str) {
  for y in [ground, ground + 2] { view.write(x, y, "│", timber.color) }
  view.write(x, ground + 4, text, lettering)
}
