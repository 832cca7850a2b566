# Reviews

## 2027-01-07, at 6c91d76
One small bug, in the keys. I found none in the water, the boats, the pay or the lock-keeper.
Keys below are those after the help is closed, and `_` is Space.

### Bug: a key held with Shift or Ctrl can fail to stop a journey
- **Input:** Day 31: `3gg`, and then Shift+→ while she's on her way. Ctrl+→ and Ctrl+A do the same.
- **Right answer:** The journey ends there. README.md and NOTES.md say that any key ends it, and the
  screen says "Any key stops you."
- **What it did:** She carried on through Fell Lock, spent its lockful, and reached Woolpack at
  04:33. Shift+→ doesn't end `w` either, or close the help at "Press any key to go on." Capital
  letters, Esc, Tab and F1 do stop her.

### For the owner to decide
These follow NOTES.md, but could hurt a player.
1. **The lock-keeper never comes while the barge is in the chamber.** Day 31:
   `hhhh_h._hhll_l_hhhh_rhh`, and `.` for an hour. She has walked off from Crag Lock, and at 05:23
   the Summit is 1 deep, which is the slip that he's meant to catch. Standing by the lock does the
   same. This is the first open question in NOTES.md. Should he come anyway?
2. **A journey can keep him away, while it waits for the water that's draining.** Day 31:
   `3hhhh_hhrhh_llr...g1y`. The barge is aground, so she can't reach the bottom sluice and doesn't
   tie up. She stands at Crag Lock with both sluices up until 04:48, when the journey ends "for want
   of water in Summit". That has gone from 3 deep to 1, and no message says that the sluices are
   up. Should she drop one, or the journey end and say why?
3. **The "short wait" for a unit in a culvert (rule 8) can be 26 minutes.** With her wandering and
   working no gear, a boat lacked one unit to leave a chamber 841 times in 240,000 days. The longest
   waits were the Goliath's in Middle Lock, where it takes up a berth. Is that short enough?
4. **Some days are lost through no fault of hers.** On days 6973 and 15135 the careful player waits
   over eight hours for water, and earns 75 and 59 shillings. An earlier ticket accepts this.

### What I tried
- The built program on a terminal: the ticket's six cases, the help, the list of wharves, odd keys,
  bad seeds, the last seed and `n` after it, and a whole day at 500 by 200. I also shrank the
  window, paused the process and closed the terminal during a journey.
- 40,000 generated days of journeys that were broken off, resumed and sent elsewhere, with meddling
  at the gear between them. There was no panic, refused step, circle or jam among the crews, and no
  line of advice too long for the screen. The lock-keeper was never early or late.
- The balance over days 0 to 4,999, which gives README.md's figures.
