// What there is to carry, and what it pays.
import random { Rng }
import ./atlas { Wharf, minutes_per_lock }

// `draught` is the laden barge's, and `rate` is what it pays for a given journey.
pub table Weight | draught: Size | rate: Size {
  light          | 2             | 2
  middling       | 3             | 3
  heavy          | 4             | 6
}

// `pay` is in shillings.
pub data Job { from: Wharf, to: Wharf, weight: Weight, pay: Size }

pub table goods(from: Wharf, weight: Weight) -> Str {
  :millbrook | :light    => "straw"
  :millbrook | :middling => "flour"
  :millbrook | :heavy    => "millstones"
  :quarry    | :light    => "whetstones"
  :quarry    | :middling => "slates"
  :quarry    | :heavy    => "granite"
  :saltby    | :light    => "tea"
  :saltby    | :middling => "herring"
  :saltby    | :heavy    => "rock salt"
  :woolpack  | :light    => "fleeces"
  :woolpack  | :middling => "cheeses"
  :woolpack  | :heavy    => "oak beams"
  :colliery  | :light    => "lamp oil"
  :colliery  | :middling => "coke"
  :colliery  | :heavy    => "coal"
}

pub fn fare(from: Wharf, to: Wharf, weight: Weight) -> Size {
  spots = from.spot().distance(to.spot()) + 1
  effort = spots + minutes_per_lock * from.spot().locks_to(to.spot())
  effort * weight.rate / 20
}

// Every wharf always has one job of each weight on offer.
pub type Market { offers: List<Job>, rng: Rng }
  claim @offers.size == Wharf.all.size * Weight.all.size
  claim every from: Wharf {
    every weight: Weight { @offers[slot(from, weight)].is_offer(from, weight) }
  }

// Whether it's a job of this weight, from this wharf to another, at the proper fare.
spec fn Job.is_offer(self, from: Wharf, weight: Weight) -> Bool {
  @from == from and @weight == weight and @to != from and @pay == fare(from, @to, weight)
}

pub fn Market.new(take rng: Rng) -> Market {
  var offers = List<Job>()
  for from in Wharf.all {
    for weight in Weight.all { offers.push(draw_job(edit rng, from, weight)) }
  }

  Market { offers, rng }
}

pub fn Market.offer(self, from: Wharf, weight: Weight) -> Job { @offers[slot(from, weight)] }

// Puts a new job in the place of one that has been delivered.
pub fn Market.renew(edit self, from: Wharf, weight: Weight) {
  claim @has_same_offers_but(from, weight, old self)

  @offers[slot(from, weight)] = draw_job(edit @rng, from, weight)
}

// Whether every job but this one is as it was `earlier`.
pub spec fn Market.has_same_offers_but(self, from: Wharf, weight: Weight, earlier: Market) -> Bool {
  every wharf: Wharf {
    every other: Weight {
      if (wharf, other) != (from, weight) { @offer(wharf, other) == earlier.offer(wharf, other) }
    }
  }
}

fn slot(from: Wharf, weight: Weight) -> Int { Int(from) * Weight.all.size + Int(weight) }

fn draw_job(edit rng: Rng, from: Wharf, weight: Weight) -> Job {
  claim result.is_offer(from, weight)

  to = rng.choice(Wharf.all.filter(wharf => wharf != from)) else panic("there's only one wharf")
  Job { from, to, weight, pay: fare(from, to, weight) }
}

test "each journey has its fare, which is the same both ways" {
  (a, b, fares) = each(
    (Wharf.millbrook, Wharf.quarry, [5, 7, 15]),
    (Wharf.millbrook, Wharf.saltby, [13, 20, 40]),
    (Wharf.millbrook, Wharf.woolpack, [8, 12, 25]),
    (Wharf.millbrook, Wharf.colliery, [13, 20, 41]),
    (Wharf.quarry, Wharf.saltby, [8, 12, 25]),
    (Wharf.quarry, Wharf.woolpack, [3, 5, 10]),
    (Wharf.quarry, Wharf.colliery, [8, 13, 26]),
    (Wharf.saltby, Wharf.woolpack, [11, 16, 33]),
    (Wharf.saltby, Wharf.colliery, [5, 8, 16]),
    (Wharf.woolpack, Wharf.colliery, [11, 17, 34]),
  )
  for i, weight in Weight.all { expect fare(a, b, weight) == fare(b, a, weight) == fares[i] }
}

test "heavier cargo always pays more" {
  from = each(Wharf.all)
  for to in Wharf.all.filter(wharf => wharf != from) {
    expect 0 < fare(from, to, :light) < fare(from, to, :middling) < fare(from, to, :heavy)
  }
}

test "a wharf always offers each weight, to somewhere else" (
  seed: u32,
  delivered: List<(Wharf, Weight)>,
) {
  var market = Market.new(random.new(seed))
  for (from, weight) in delivered {
    job = market.offer(from, weight)
    expect job.from == from and job.weight == weight and job.to != from

    market.renew(from, weight)
  }
}
