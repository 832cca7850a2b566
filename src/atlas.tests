fn every_spot() -> List<Spot> {
  Line.all.flat_map(line => List.filled_by(line.length, at => Spot { line, at }))
}

test "each lock's gear stands beside the stretches that it joins" {
  site = each(Site.all)
  end = each(End.all)
  gear = each(Gear.all)
  expect site.spot(end, gear).post() == Post { site, end, gear }
  expect site.spot(end, gear).water() == :stretch(site.outside(end))
  expect site.end_toward(site.spot(end, gear)) == end
  expect site.chamber().water() == :chamber(site) and site.chamber().post() is none
  expect site.upper.bed > site.lower.bed
}

test "a spillway runs downhill, and a spring is on its own stretch" {
  for stretch in Stretch.all {
    if stretch.spills_to() is some(below) { expect below.bed < stretch.bed }
  }

  for spring in Spring.all {
    expect Spot { line: spring.line, at: spring.at }.water() == :stretch(spring.stretch)
  }
}

test "an arm begins in the water that it branches from" {
  for line in Line.all {
    at = line.junction else continue
    expect Spot { line: :main, at }.water() == Spot { line, at: 0 }.water()
  }
}

test "a spot has at most one thing to use" {
  for spot in every_spot() {
    things = [spot.site() is not none, spot.wharf() is not none, spot.arm() is not none]
    expect things.count(is_here => is_here) <= 1
  }
}

test "the route between any two spots can be walked, and is as long as their distance" {
  for from in every_spot() {
    for to in every_spot() {
      expect from.route(to).size == from.distance(to) + 1
      expect from == to or Direction.all.any(direction => from.step(direction) == from.toward(to))
    }
  }
}

test "the towpath ends where a line does" {
  expect Spot { line: :main, at: 0 }.step(:left) is none
  expect Spot { line: :woolpack, at: 17 }.step(:right) is none
  expect Spot { line: :main, at: 24 }.step(:turn) is none
}

test "a spillway goes round a lock out of its stretch, or to the river if there's none" {
  stretch = each(Stretch.all)
  below = Site.all.filter(site => site.upper == stretch).map(site => site.lower)
  expect stretch.spills_to() == if stretch is :summit { :short } else { below.first() }
}

test "a lock is between two spots just if its chamber is on their route" {
  spots = Line.all.flat_map(line => List.filled_by(Size(line.length), at => Spot { line, at }))
  for from in spots {
    for wharf in Wharf.all {
      route = from.route(wharf.spot())
      expect Site.all.all(site => site.is_between(from, wharf.spot()) == route.has(site.chamber()))
      expect from.locks_to(wharf.spot()) == route.count(spot => spot.water() is :chamber(_))
    }
  }
}
