// Plays whole days in different ways, to check that minding the water is what wins.
import ./atlas { Wharf }
import ./cargo { Job, Weight }
import ./game { Game }
import ./walking
import ./words

// `careful` takes the heaviest job that the water on its route will bear.
type Habit = always(Weight) | careful

fn will_float(day: Game, job: Job) -> Bool {
  job.from.spot().route(job.to.spot()).all(spot => {
    basin = match spot.water() {
      :stretch(stretch) => day.canal.stretch(stretch)
      :chamber(site) => day.canal.after_filling(site, day.canal.stretch(site.lower).level())
    }

    basin.depth() >= job.weight.draught
  })
}

fn choose(day: Game, wharf: Wharf, habit: Habit) -> Weight {
  match habit {
    :always(weight) => weight
    :careful =>
      Weight.all.last_where(each => will_float(day, day.market.offer(wharf, each))) else :light
  }
}

// Tows to the wharf. She waits whenever there's too little water, and helps boats out of her way.
fn deliver(edit day: Game, wharf: Wharf) {
  while day.cargo is not none {
    walking.tow(edit day, wharf.spot()) catch refusal {
      match refusal {
        :held_back(:chamber_full) => {
          gate = day.barge.spot.toward(wharf.spot()).post() else panic("no gate is in the way")
          walking.tie_up_and_open(edit day, gate.site, gate.end.other())
        }
        :held_back(_) => day.play(:wait)
        else => fail refusal
      }
    }
  }
}

fn play_day(seed: u32, habit: Habit) -> Game {
  var day = Game.new(seed)
  while not day.is_over() {
    wharf = day.mooring() else panic("she isn't at a wharf")
    weight = choose(day, wharf, habit)
    job = day.market.offer(wharf, weight)
    day.play(:load(weight))
    deliver(edit day, job.to) catch refusal { expect refusal is :day_over }
  }

  day
}

const days = 20

fn wins(habit: Habit) -> Int {
  List.filled_by(days, seed => play_day(u32(seed), habit)).count(day => day.has_paid_off())
}

test "minding the water wins most days, and no fixed habit does" {
  expect wins(:careful) > days / 2
  for weight in Weight.all { expect wins(:always(weight)) < days / 2 }
}

test "on any day, a careful boatwoman keeps moving" (seed: u32) {
  expect play_day(seed, :careful).purse() >= game.debt / 2
}

test "the reckoning after a day that's won says what's left over" {
  seed = (List
      .filled_by(days, i => u32(i))
      .first_where(each => play_day(each, :careful).has_paid_off()))
    else panic("no day was won")
  day = play_day(seed, :careful)
  expect words.reckoning(day, seed)[0].starts_with("The barge is yours, with {day.purse() - 160} ")
}
