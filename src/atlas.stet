// The map of the canal, which never changes.
//
// The main line climbs to the summit and drops again, and two arms leave it at junctions. Each
// line is a row of spots, numbered from the left. A lock takes five of them: a sluice, a gate, the
// chamber, a gate and a sluice.
import ./lock { End, Gear }

// All the water between one lock and the next. `bed` is in marks, and `area` in units to a mark.
pub table Stretch | title: Str  | bed: Size | area: Size {
  millbrook       | "Millbrook" | 4         | 12
  alder           | "Alder"     | 8         | 6
  summit          | "Summit"    | 12        | 16
  short           | "Short"     | 8         | 6
  nether          | "Nether"    | 4         | 8
  saltby          | "Saltby"    | 0         | 16
  woolpack        | "Woolpack"  | 8         | 10
  colliery        | "Colliery"  | 8         | 9
}

// A stretch's spillway takes whatever would make it deeper than this.
pub const full_depth = 5

pub fn Stretch.capacity(self) -> Int { @area * full_depth }

pub fn Stretch.has_lock_above(self) -> Bool { Site.all.any(site => site.lower == self) }

// Returns the stretch that its spillway runs to, or none for the river.
pub fn Stretch.spills_to(self) -> Stretch? {
  match self {
    :summit => :short
    :short | :colliery => :nether
    :nether => :saltby
    :alder => :millbrook
    :millbrook | :saltby | :woolpack => none
  }
}

// `first` is the stretch at a line's left end, and `junction` is where it leaves the main line.
pub table Line | title: Str     | length: Int | first: Stretch | junction: Int? {
  main         | "Main Line"    | 64          | :millbrook     | none
  woolpack     | "Woolpack Arm" | 18          | :summit        | 25
  colliery     | "Colliery Arm" | 15          | :nether        | 50
}

pub data Spot { line: Line, at: Int }

pub spec fn Spot.is_on_map(self) -> Bool { 0 <= @at < @line.length }

pub spec fn Spot.is_next_to(self, other: Spot) -> Bool {
  (@line == other.line and (@at - other.at).abs() == 1)
    or (@line is :main and other.at == 0 and other.line.junction == @at)
    or (other.line is :main and @at == 0 and @line.junction == other.at)
}

// `at` is a lock's chamber, and `downhill` is 1 if its bottom end is on the right, or else -1.
pub table Site | title: Str | line: Line | at: Int | downhill: Int | upper: Stretch
    | lower: Stretch {
  mill   | "Mill Lock"   | :main     | 8  | -1 | :alder    | :millbrook
  crag   | "Crag Lock"   | :main     | 16 | -1 | :summit   | :alder
  top    | "Top Lock"    | :main     | 38 | 1  | :summit   | :short
  middle | "Middle Lock" | :main     | 45 | 1  | :short    | :nether
  bottom | "Bottom Lock" | :main     | 55 | 1  | :nether   | :saltby
  fell   | "Fell Lock"   | :woolpack | 10 | 1  | :summit   | :woolpack
  pit    | "Pit Lock"    | :colliery | 7  | -1 | :colliery | :nether
}

// About how long a lock takes, on top of walking past it at a step a minute. Fares go by this, and
// so do the times in the list of wharves.
pub const minutes_per_lock = 15

pub table Wharf | title: Str  | line: Line | at: Int {
  millbrook     | "Millbrook" | :main      | 2
  quarry        | "Quarry"    | :main      | 22
  saltby        | "Saltby"    | :main      | 61
  woolpack      | "Woolpack"  | :woolpack  | 15
  colliery      | "Colliery"  | :colliery  | 13
}

pub table Spring | stretch: Stretch | line: Line | at: Int | minutes_per_unit: Int {
  crag           | :summit          | :main      | 20      | 13
  alder          | :alder           | :main      | 12      | 20
  short          | :short           | :main      | 41      | 30
  pit            | :colliery        | :colliery  | 11      | 15
}

pub table Aqueduct | title: Str       | line: Line | from: Int | to: Int {
  raven            | "Raven Aqueduct" | :main      | 28        | 33
  fell             | "Fell Aqueduct"  | :woolpack  | 2         | 6
  slag             | "Slag Aqueduct"  | :colliery  | 1         | 4
}

pub fn Wharf.spot(self) -> Spot { Spot { line: @line, at: @at } }

pub fn Site.outside(self, end: End) -> Stretch {
  if end is :top { @upper } else { @lower }
}

pub fn Site.chamber(self) -> Spot { Spot { line: @line, at: @at } }

// Returns where one stands to work this gear. A boat waits for the lock beside the sluice.
pub fn Site.spot(self, end: End, gear: Gear) -> Spot {
  direction = if end is :bottom { @downhill } else { -@downhill }
  Spot { line: @line, at: @at + direction * if gear is :gate { 1 } else { 2 } }
}

// Returns the end that one leaves the chamber by, to reach `spot`.
pub fn Site.end_toward(self, spot: Spot) -> End {
  if @chamber().toward(spot) == @spot(:top, :gate) { :top } else { :bottom }
}

// Whether its chamber is on the way from one spot to another, or is one of the two.
pub fn Site.is_between(self, from: Spot, to: Spot) -> Bool {
  from.distance(@chamber()) + @chamber().distance(to) == from.distance(to)
}

// One gate or sluice.
pub data Post { site: Site, end: End, gear: Gear }

pub fn Spot.post(self) -> Post? {
  claim every post: Post {
    (result == post) == (post.site.spot(post.end, post.gear) == self)
  }

  site = try @site()
  if @at == site.at { return none }
  end: End = if (@at > site.at) == (site.downhill > 0) { :bottom } else { :top }
  Post { site, end, gear: if (@at - site.at).abs() == 1 { :gate } else { :sluice } }
}

// Returns the lock that this is one of the five spots of.
pub fn Spot.site(self) -> Site? {
  claim every site: Site {
    (result == site)
      == (self == site.chamber() or any end: End {
        self == site.spot(end, :gate) or self == site.spot(end, :sluice)
      })
  }

  Site.all.first_where(site => site.line == @line and site.at - 2 <= @at <= site.at + 2)
}

pub fn Spot.wharf(self) -> Wharf? { Wharf.all.first_where(wharf => wharf.spot() == self) }

pub fn Spot.aqueduct(self) -> Aqueduct? {
  Aqueduct.all.first_where(span => span.line == @line and span.from <= @at <= span.to)
}

// Returns the arm that leaves the main line here.
pub fn Spot.arm(self) -> Line? {
  Line.all.first_where(line => @line is :main and line.junction == @at)
}

// The body of water that a spot lies beside.
pub type Water = stretch(Stretch) | chamber(Site)

pub fn Spot.water(self) -> Water {
  var stretch = @line.first
  for site in Site.all {
    if site.line != @line or site.at > @at { continue }
    if site.at == @at { return :chamber(site) }
    stretch = if site.downhill > 0 { site.lower } else { site.upper }
  }

  :stretch(stretch)
}

// `turn` leads from a junction into its arm.
pub type Direction = left | right | turn

// Returns the next spot, or none if the towpath doesn't go that way.
pub fn Spot.step(self, direction: Direction) -> Spot? {
  match direction {
    :left if @at > 0 => Spot { ..self, at: @at - 1 }
    :left => Spot { line: :main, at: try @line.junction }
    :right if @at < @line.length - 1 => Spot { ..self, at: @at + 1 }
    :right => none
    :turn => Spot { line: try @arm(), at: 0 }
  }
}

// Returns the nearest spot on the main line, and how many steps away that is.
fn Spot.via_main(self) -> (Int, Int) {
  if @line.junction is some(junction) { (junction, @at + 1) } else { (@at, 0) }
}

pub fn Spot.distance(self, other: Spot) -> Int {
  claim if @is_on_map() and other.is_on_map() {
    result >= 0 and (result == 0) == (self == other) and (result == 1) == @is_next_to(other)
  }

  if @line == other.line { return (@at - other.at).abs() }
  (from, steps_out) = @via_main()
  (to, steps_in) = other.via_main()
  steps_out + (from - to).abs() + steps_in
}

// Returns how many locks are on the way to `goal`, counting a chamber that's at either end.
pub fn Spot.locks_to(self, goal: Spot) -> Size {
  Site.all.count(site => site.is_between(self, goal))
}

// Returns the next spot on the way to `goal`. The canal has no loops, so there's only one way.
pub fn Spot.toward(self, goal: Spot) -> Spot {
  if @line == goal.line { return Spot { ..self, at: @at + (goal.at - @at).sign() } }
  if @line.junction is some(junction) {
    return if @at == 0 { Spot { line: :main, at: junction } } else { Spot { ..self, at: @at - 1 } }
  }

  (turning, _) = goal.via_main()
  if @at == turning { return Spot { line: goal.line, at: 0 } }
  Spot { ..self, at: @at + (turning - @at).sign() }
}

// Returns every spot on the way to `goal`, with both ends.
pub fn Spot.route(self, goal: Spot) -> List<Spot> {
  var spots: List<Spot> = [self], spot = self
  while spot != goal {
    spot = spot.toward(goal)
    spots.push(spot)
  }

  spots
}
