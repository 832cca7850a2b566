// Plays whole days in different ways, to check that minding the water is what wins.
import ./atlas { Wharf }
import ./cargo { Job, Weight }
import ./game { Game }
import ./journey { Journey }
import ./walking
import ./words

// `careful` takes the heaviest job that the water on its route will bear.
type Habit = always(Weight) | careful

type Travel = by_journey | by_hand

fn will_float(day: Game, job: Job) -> Bool {
  job.from.spot().route(job.to.spot()).all(spot => {
    basin = match spot.water() {
      :stretch(stretch) => day.canal.stretch(stretch)
      :chamber(site) =>
        day.canal.stretch(site.upper).after_filling(day.canal.before_lockful(site, :bottom))
    }

    basin.depth() >= job.weight.draught
  })
}

fn choose(day: Game, wharf: Wharf, habit: Habit) -> Weight {
  match habit {
    :always(weight) => weight
    :careful =>
      Weight.all.last_where(each => will_float(day, day.market.offer(wharf, each))) else :light
  }
}

// Tows to the wharf. She waits whenever there's too little water, and helps boats out of her way.
fn deliver(edit day: Game, wharf: Wharf, edit minutes_dry: Int) {
  while day.cargo is not none {
    walking.tow(edit day, wharf.spot()) catch refusal {
      match refusal {
        :held_back(:chamber_full) => clear_chamber(edit day, wharf)
        :held_back(:aground | :too_shallow(_)) => {
          day.play(:wait)
          minutes_dry += 1
        }
        :held_back(_) => day.play(:wait)
        else => fail refusal
      }
    }
  }
}

// Sends her to the wharf, with `y` to each question, and sends her again if she stops short.
fn send(edit day: Game, wharf: Wharf, edit minutes_dry: Int) {
  var trip = Journey.new(wharf)
  loop {
    match trip.next_step(day) {
      :finish => return
      :ask(shortage) => trip = trip.allowing(shortage.site)
      :halt(halt) => {
        if halt is :chamber_full { clear_chamber(edit day, wharf) }
        trip = Journey.new(wharf)
      }
      step => {
        if step is :wait(:water(_)) { minutes_dry += 1 }
        day.play(trip.advance(day) else panic("she has nothing to do"))
      }
    }
  }
}

fn clear_chamber(edit day: Game, wharf: Wharf) {
  gate = day.barge.spot.toward(wharf.spot()).post() else panic("no gate is in the way")
  walking.tie_up_and_open(edit day, gate.site, gate.end.other())
}

fn play_day(seed: u32, habit: Habit, travel: Travel = :by_journey) -> Game {
  play_and_time(seed, habit, travel).0
}

// Also returns how many minutes she spent waiting for water.
fn play_and_time(seed: u32, habit: Habit, travel: Travel) -> (Game, Int) {
  var day = Game.new(seed), minutes_dry = 0
  while not day.is_over() {
    wharf = day.mooring() else panic("she isn't at a wharf")
    weight = choose(day, wharf, habit)
    job = day.market.offer(wharf, weight)
    day.play(:load(weight))
    {
      match travel {
        :by_journey => send(edit day, job.to, edit minutes_dry)
        :by_hand => deliver(edit day, job.to, edit minutes_dry)
      }
    } catch refusal {
      expect refusal is :day_over
    }
  }

  (day, minutes_dry)
}

// The balance was first tuned on days 0 to 19.
const tuning_days = 20

fn wins(habit: Habit, first: Size, days: Size) -> Int {
  List.filled_by(days, i => play_day(u32(first + i), habit)).count(day => day.has_paid_off())
}

test "on the days that it was tuned on, minding the water wins most, and no fixed habit does" {
  expect wins(:careful, 0, tuning_days) > tuning_days / 2
  for weight in Weight.all {
    expect wins(:always(weight), 0, tuning_days) < tuning_days / 2
  }
}

// Of days 0 to 4,999, these won 53%, none, 27% and 29%. The ranges leave room for the luck of 500
// days, and allow no fixed habit over 35%.
table percent_won(habit: Habit) -> (Int, Int) {
  :careful           => (47, 59)
  :always(:light)    => (0, 0)
  :always(:middling) => (21, 33)
  :always(:heavy)    => (23, 35)
}

test "on 500 other days, minding the water wins about half, and no fixed habit comes close" {
  set_time_limit(120s)
  habit = each(Habit.careful, :always(:light), :always(:middling), :always(:heavy))
  (least, most) = percent_won(habit)
  expect 5 * least <= wins(habit, tuning_days, 500) <= 5 * most
}

test "on any day, only want of water keeps a careful boatwoman from moving" (seed: u32) {
  (day, minutes_dry) = play_and_time(seed, :careful, each(Travel.all))
  expect day.purse() >= game.debt / 2 or minutes_dry >= game.day_length / 3
}

// The test above would excuse a canal that had dried out. This one excuses nothing.
test "on each of days 0 to 519, a careful boatwoman earns half the debt" {
  set_time_limit(120s)
  travel = each(Travel.all)
  days = List.filled_by(520, i => u32(i))
  expect days.filter(seed => play_day(seed, :careful, travel).purse() < game.debt / 2) == []
}

test "on a rare day, the other boats keep the summit too shallow for her heavy cargo for hours" {
  (day, minutes_dry) = play_and_time(each(u32(6973), u32(15135)), :careful, each(Travel.all))
  expect day.purse() < game.debt / 2 and minutes_dry >= game.day_length / 3
}

test "the reckoning after a day that's won says what's left over" {
  seed = (List
      .filled_by(tuning_days, i => u32(i))
      .first_where(each => play_day(each, :careful).has_paid_off()))
    else panic("no day was won")
  day = play_day(seed, :careful)
  expect words.reckoning(day, seed)[0].starts_with("The barge is yours, with {day.purse() - 170} ")
}
