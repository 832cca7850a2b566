# Reviews

## 2027-01-07, at 6c91d76
One small bug, in the keys. I found none in the water, the boats, the pay or the lock-keeper.
Keys below are those after the help is closed, and `_` is Space.

### Bug: a key held with Shift or Ctrl can fail to stop a journey
- **Input:** Day 31: `3gg`, and then Shift+→ while she's on her way. Ctrl+→ and Ctrl+A do the same.
- **Right answer:** The journey ends there. README.md and NOTES.md say that any key ends it, and the
  screen says "Any key stops you."
- **What it did:** She carried on through Fell Lock, spent its lockful, and reached Woolpack at
  04:33. Shift+→ doesn't end `w` either, or close the help at "Press any key to go on." Capital
  letters, Esc, Tab and F1 do stop her.

### For the owner to decide
These follow NOTES.md, but could hurt a player.
1. **The lock-keeper never comes while the barge is in the chamber.** Day 31:
   `hhhh_h._hhll_l_hhhh_rhh`, and `.` for an hour. She has walked off from Crag Lock, and at 05:23
   the Summit is 1 deep, which is the slip that he's meant to catch. Standing by the lock does the
   same. This is the first open question in NOTES.md. Should he come anyway?
2. **A journey can keep him away, while it waits for the water that's draining.** Day 31:
   `3hhhh_hhrhh_llr...g1y`. The barge is aground, so she can't reach the bottom sluice and doesn't
   tie up. She stands at Crag Lock with both sluices up until 04:48, when the journey ends "for want
   of water in Summit". That has gone from 3 deep to 1, and no message says that the sluices are
   up. Should she drop one, or the journey end and say why?
3. **The "short wait" for a unit in a culvert (rule 8) can be 26 minutes.** With her wandering and
   working no gear, a boat lacked one unit to leave a chamber 841 times in 240,000 days. The longest
   waits were the Goliath's in Middle Lock, where it takes up a berth. Is that short enough?
4. **Some days are lost through no fault of hers.** On days 6973 and 15135 the careful player waits
   over eight hours for water, and earns 75 and 59 shillings. An earlier ticket accepts this.

### What I tried
- The built program on a terminal: the ticket's six cases, the help, the list of wharves, odd keys,
  bad seeds, the last seed and `n` after it, and a whole day at 500 by 200. I also shrank the
  window, paused the process and closed the terminal during a journey.
- 40,000 generated days of journeys that were broken off, resumed and sent elsewhere, with meddling
  at the gear between them. There was no panic, refused step, circle or jam among the crews, and no
  line of advice too long for the screen. The lock-keeper was never early or late.
- The balance over days 0 to 4,999, which gives README.md's figures.

## 2027-01-07, second review, at 7b2e0a0
One bug in the balance, and two small ones in what the screen says. The first review's bug is still
open. Keys are given as above, each journey is left to run, and I saw each case on the built program.

### Bug 1: a fixed habit that ignores the water wins 96% of days
- **Input:** Take only heavy cargo for Saltby, or at Saltby for the Colliery. If the heavy job goes
  anywhere else, load it and dump it (`3xy`), which brings a new one in two minutes. Otherwise press
  `3gg`. Answer `y` to each question, and press `gg` if a journey stops short. Day 31 begins with
  `3xy` five times, and then `3gg`.
- **Right answer:** NOTES.md says that with journeys and `y`, no fixed choice of cargo wins over 35%,
  and the ticket on journeys said "no fixed habit". Minding the water is meant to be what wins.
- **What it did:** Day 31 ends with 258 shillings, against the debt of 170. Scripted over days 0 to
  1,999, the habit wins 1,922 days, with a mean purse of 245. The careful player wins 1,064 of the
  same days, with a mean of 170. Each step is allowed by NOTES.md, so the owner may prefer to keep
  the trick and reword the rule.

### Bug 2: a journey can end with a false account of its wait
- **Input:** Day 157: `3gg3gg`.
- **Right answer:** A true reason. From 05:13 she waited 18 minutes for water in the Summit, 9 for
  the Kestrel and 3 for the Otter. Ending the journey then is right.
- **What it did:** At 05:43 it said "The journey ends, after 30 minutes of waiting for the Otter to
  clear Top Lock." The Otter had only entered that lock at 05:40.

### Bug 3: she's advised to dump the cargo where that can't float the barge
- **Input:** Day 0: `1rhhhh_hhhh_ww`, then `hhhh_hhhh_wwllllllll_llll_w` three times with `hhhh`
  between them, and then `ll`. At 06:48 the Summit is 0 deep. Press `xy`.
- **Right answer:** No advice to dump. The help says that it's "to float free", and the empty barge
  draws 1.
- **What it did:** It said "Aground. Wait for water (w), or dump the cargo (x)." She lost the cargo,
  and was still aground. This takes a lot of letting water down, and never came up in 10,000 days of
  ordinary journeys.

### For the owner to decide
These follow NOTES.md, but could hurt a player.
1. **A journey that asks nothing can still strand the barge in a lock for hours.** Day 348:
   `1gg3gg`. The barge enters Fell Lock at 05:00 with water enough. Her lockful isn't due until the
   top sluice is up, so the Dabchick's crew take one at Top Lock at 05:05. If she just waits, the
   Summit won't float the barge until 08:20. A player who never answers `y` had to wait in a chamber
   232 times in 2,000 days, and in 228 of them another lock had drawn the water meanwhile. Should a
   lockful be due once the barge is in the chamber, as it is for a crew?
2. **It can strand another boat in the same way, and then take it back down.** Day 1062:
   `3gg3gg2gg`. Her lockful at Crag Lock leaves the Goliath stuck at the top of Top Lock at 06:25.
   She goes in beside it and lowers it again, so its crew spend a second lockful, and it's still
   there when she reaches the Colliery at 07:45. Should she keep out of a chamber whose boat is
   going the other way?
3. **On a journey, news can be gone before it can be read.** Any news replaces the last. Day 21:
   `1gg` shows "The Goliath's crew toss you 3 shillings." at 05:17 for an eighth of a second. That
   happened about once in eight days. Should news stay up for a while beside the next?

### What I tried
- 10,000 generated days of journeys, half with `y` to each question and half with none. I looked at
  why each journey stopped, at boats stuck in chambers, and at news that was replaced. There was no
  panic, and no line of advice too long for the screen.
- Three ways of choosing cargo over 2,000 days each, two of which dump jobs to get others.
- The ticket's promise that other days go as before. On 3,000 generated days, the builds from before
  and after the lock-keeper agree minute for minute on the water, gear, boats, purse, news and advice.
  That's up to dusk, or on 26 days until both sluices of a lock were up.
- The built program with pasted text, broken escape codes, bad UTF-8, control keys, `w` held down,
  `x` and `q` pressed twice, keys at dusk, NO_COLOR, plainer terminal types and no terminal.
