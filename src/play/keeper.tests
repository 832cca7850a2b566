// The lock-keeper, as the player sees him.
import ../atlas { Site }
import ../words
import ./driver {
  day_just_typed, day_typed_and_run, ends, has_arrived, idle_until, just_type, notice, run_until,
  shows,
}

// She ties up, and raises the top sluice of Crag Lock and then the bottom one, where she stays.
const raise_both_at_crag = "rhhhh hhhh "

const keeper_at_crag = "The lock-keeper drops the sluices at Crag Lock."

test "on day 31, the lock-keeper drops both sluices after ten minutes, which ends a wait" {
  raised = day_just_typed(31, raise_both_at_crag)
  expect shows(raised, "04:11") and ends(raised, :crag) == (:sluice_up, :sluice_up)

  app = day_typed_and_run(31, raise_both_at_crag + "hw")
  expect shows(app, "04:21") and shows(app, keeper_at_crag) and ends(app, :crag) == (:shut, :shut)
  expect shows(app, "Summit 3") and shows(app, "Water 466 = 485 + springs 3 - spilled 22")
  expect shows(app, "Purse 0/")
}

test "on day 31, he leaves a sluice that's up alone" {
  app = day_typed_and_run(31, "rhhhh lw")
  expect shows(app, "04:37") and notice(app) == "" and ends(app, :crag) == (:sluice_up, :shut)
}

test "on day 31, his count starts afresh when she drops a sluice" {
  dropped = day_just_typed(31, raise_both_at_crag + "... ")
  expect shows(dropped, "04:15") and ends(dropped, :crag) == (:sluice_up, :shut)

  app = day_typed_and_run(31, raise_both_at_crag + "...  hw")
  expect shows(app, "04:26") and shows(app, keeper_at_crag) and ends(app, :crag) == (:shut, :shut)
  expect shows(app, "Water 459 = 485 + springs 4 - spilled 30")
}

test "on day 31, he keeps a count for each lock" {
  keys = raise_both_at_crag + "hhhh hhhh "
  first = day_just_typed(31, keys)
  expect shows(first, "04:21") and shows(first, keeper_at_crag)
  expect ends(first, :crag) == (:shut, :shut) and ends(first, :mill) == (:sluice_up, :sluice_up)

  app = day_typed_and_run(31, keys + "hw")
  expect shows(app, "04:31") and shows(app, "The lock-keeper drops the sluices at Mill Lock.")
  expect ends(app, :mill) == (:shut, :shut) and shows(app, "Alder 2") and shows(app, "Summit 3")
}

test "on day 31, news of him doesn't stop a journey" {
  var app = day_just_typed(31, "rhhhhhhhh llll g3")
  expect shows(app, "04:15") and ends(app, :crag) == (:sluice_up, :sluice_up)

  run_until(edit app, "04:24")
  expect not shows(app, keeper_at_crag)

  run_until(edit app, "04:25")
  expect shows(app, keeper_at_crag) and shows(app, "You make for Woolpack.")

  run_until(edit app)
  expect has_arrived(app, :woolpack, "04:50", 0)
}

test "on day 13, he never comes, since the Kestrel's crew drop a sluice first" {
  keys = ".".repeat(20) + raise_both_at_crag
  var app = day_just_typed(13, keys)
  expect shows(app, "04:31") and ends(app, :crag) == (:sluice_up, :sluice_up)

  just_type(edit app, "h")
  idle_until(edit app, "04:36")
  expect ends(app, :crag) == (:sluice_up, :sluice_up)

  idle_until(edit app, "04:37")
  expect ends(app, :crag) == (:sluice_up, :shut)

  waited = day_typed_and_run(13, keys + "hw")
  expect shows(waited, "04:43") and notice(waited) == "The Kestrel is holding Crag Lock for you."
}

test "on day 31, he waits while she's at the lock, and acts in the minute that she steps away" {
  var app = day_just_typed(31, raise_both_at_crag + ".".repeat(10) + "llll")
  expect shows(app, "04:25") and notice(app) == "" and ends(app, :crag) == (:sluice_up, :sluice_up)

  just_type(edit app, "l")
  expect shows(app, "04:26") and shows(app, keeper_at_crag) and ends(app, :crag) == (:shut, :shut)
}

test "on day 31, he leaves a lock alone while the barge is in it, though she has walked off" {
  var app = day_just_typed(31, "llljllllllll l. lllrhhh h llll ll")
  expect app.game.barge.spot == Site.fell.chamber() and app.game.walker.site() is none

  for _ in 0..60 {
    just_type(edit app, ".")
    expect ends(app, :fell) == (:sluice_up, :sluice_up)
  }
}

test "the help tells of the lock-keeper, and all of it fits" {
  app = day_just_typed(1, "?")
  expect shows(app, "After 10 minutes the lock-keeper")
  for line in words.help().lines() { expect shows(app, line.words().list().join(" ")) }
}
