# Notes

## Rules that must always hold
1. No water appears or vanishes. What the canal holds is what it held at dawn, plus what the springs
   gave, less what the spillways sent to the river, in whole units.
2. A gate opens only between equal levels, whoever pushes it.
3. Water only runs downhill.
4. No boat passes a shut gate, or moves in water that's shallower than it draws.
5. Another boat takes a lock only when the stretch beyond is deep enough for it.
6. She works only the gate or sluice that she's standing at. Nobody else works a lock while she's at
   it, or her barge is in it.
7. A cargo is paid for once, in full, and only at the wharf that it's bound for.
8. If she works no gear, no crew's lockful leaves another boat stuck in a chamber, and crews never
   wait on each other for good. A unit left in a culvert may still cost a boat a short wait. So may
   a chamber that sinks with the stretch below while she keeps its crew from shutting their bottom
   gate: the boat can lack two units, and wait 26 minutes for the Summit's spring.
9. A berth that's held for her is free for the barge until the hold ends.
10. A journey does only what the player's keys could, minute for minute, and never loads or dumps.
11. Without the player's `y`, a journey neither sets nor enters a lock that fails the rule for
    water. Like a crew, she carries on once the barge is in the chamber.
12. On a journey she never goes in circles, wherever she, the barge and the gear were left.
13. The lock-keeper touches nothing but a pair of sluices that has been up for ten minutes, so he
    makes no difference to a day on which no lock ever has both up.
14. Only a delivery changes what a wharf offers, and it changes only that job, so the day's number
    and her deliveries settle which jobs come up.
15. Whenever she's advised to dump the cargo, the empty barge would float there.

## Other rules

### The day
- Play goes on until dusk even once the debt is covered. Nothing is saved.
- With journeys, and `y` to each question, minding the water has to win about half of all days, and
  no fixed choice of cargo may win over 35%. Not every day need be winnable.

### Water and locks
- A level is a whole number of marks on a gauge, and two levels are equal when they read the same.
- A stretch's spillway runs to the stretch below its lock, which for the Summit is Short, or to the
  river if there's none.
- A sluice drops by itself when its gate opens. A gate opens only while the other end is shut, and
  a sluice can't be raised while either gate is open.
- Each end of a lock can hold one unit in its culvert. The account includes it.
- The advice at a sluice says what raising it would do if no other gear moved meanwhile. Its cost
  is what the lock will have taken when it comes level.

### The barge and its cargo
- A boat floats in water that's exactly as deep as it draws.
- A job may be loaded even if it grounds the barge.
- Dumping is advised only if the water is at least 1 deep, and still will be after the minute that
  dumping takes. She may dump without that advice.

### The rule for water
- A lockful is *due* at a lock while a crew are in its chamber going up, or its top sluice is up and
  its bottom end shut. It's what the chamber still lacks, from the stretch above, counted once
  however many boats share it.
- A boat passes the rule at a lock if, with all due lockfuls and its own drawn, the stretch beyond
  would float it, and the stretch above would float every crew's boat that's in another chamber and
  about to come out into it. The second part doesn't hold back a boat that goes down from a chamber
  that's already level with that stretch.
- When she takes a lock, the stretch above must float the barge too. A crew don't spare a stretch
  for the barge, even if it's aground there.
- A lockful that's due at a boat's own lock is its own if it can share it, by going down or by
  entering an open bottom gate. Otherwise both count. Going up, its own is a whole one, from the
  level below, or from the chamber's if that's open and lower.

### The other boats
- Boats pass each other anywhere but in a full chamber.
- A crew set or enter a lock only if their boat passes the rule for water. Otherwise they wait
  outside, and the screen names the stretch that holds them back: the one beyond, if both do. Boats
  may ground in a stretch, and her own lockfuls may strand one.
- Crews leave gates open behind them, and drop a sluice that she left up if they need that lock.
- A crew hold a chamber for her if the barge is within nine steps behind them, in the same stretch,
  and she's no farther from the lock than it is, whether she's towing or tied up. The hold lasts to
  the end of its twelfth minute. After that, a boat that's waiting gets in unless the crew shut the
  gate first.

### The lock-keeper
- Each lock has its own count of minutes, which starts afresh when either sluice drops. If the clock
  reads 04:11 when the second has gone up, he's due at 04:21.
- The count runs on while rule 6 keeps him away, even all day, and he acts in the first minute that
  it doesn't.
- Within a minute he acts after her and the crews, and before the water runs.
- He takes none of her time, and isn't drawn. She's told however far away she is, and that's news
  like any other.

### Keys
- `w` waits for half an hour at most. It stops at any news, when a raised sluice comes level or
  stops being so, when a boat comes or goes at her lock, or when a stretch becomes deep enough or
  too shallow for the barge.
- A key that's held with Ctrl, Shift or the like counts as "any key" or "any other key", and does
  nothing more in the game. Ctrl+C quits, Ctrl+Z suspends and Ctrl+L redraws. Alt and a letter count
  as the two keys that a terminal sends for them, Esc and the letter.
- While the window is too small, the game stands still and takes none of its keys.

### Journeys
- `g` lists the wharves: 1 Millbrook, 2 Quarry, 3 Woolpack, 4 Colliery and 5 Saltby, with ◆ at the
  cargo's. Each has the locks from the barge, counting one that it's in, and when she'd arrive, at a
  minute for each step from where she stands and 15 for each lock. Past 22:00 that's "after dusk".
- A key that picks no wharf just closes the list. Neither the list nor the choice takes any time.
- A journey runs at `w`'s pace. She tows toward the wharf, and waits whenever the barge lacks the
  water to follow.
- If tied up, she first goes back within reach and casts off, unless the barge is up against a shut
  gate on its way.
- If the barge's next gate is shut, and she's at that lock or tied up, she opens it. She walks
  straight to the first thing needed: shutting the other end's gate or sluice, raising this end's
  sluice unless the water is level, or the gate, where she waits for the level. She ties up only
  when a shut gate stops the rope, so not while the barge is aground.
- If she has had to come back to a sluice, she raises it even if the water is level, which costs a
  minute. A level can change every minute, and she would otherwise pace between it and its gate.
- She waits rather than step up to the barge's next lock while another boat is in its chamber,
  unless her way in is open and a berth is free. That's from either side, but not once the barge is
  in it.
- With the barge alone in a chamber, she waits at the gate behind it, rather than shut it, while
  another boat is coming for that gate. That boat must be in that stretch, within nine steps of the
  chamber, afloat, not loading, and have the water to take the lock.
- She applies the rule for water as she's about to step up to the barge's next lock, and each minute
  that she's at it with the barge outside, but not while she has to wait short of it.
- If that rule fails, time stops and the player is asked. After `y` she doesn't ask about that lock
  again on this journey. Any other key just ends the journey.
- Where she would wait for water in a stretch, while she's at a lock below it with both sluices up,
  the journey ends instead and says so. That takes no time, and comes after any question about
  water. She does wait at a lock that's letting water down to the stretch, and for water in a
  chamber, even one with both sluices up.
- The screen says where she's going, or what she's waiting for. News shows as usual, and doesn't
  stop her.
- A journey ends when she's at the wharf with the barge, or at dusk. It also ends, saying why, when
  two boats fill the chamber and stop the rope, or after 30 minutes of waiting in a row, whatever
  for. A key that ends it then does what it usually does.
- If those 30 minutes weren't all for one thing, she's told what took most of them in total, and how
  many. A tie goes to the one that she waited for more recently. Each boat is a thing of its own,
  and so is the water in each stretch or chamber.
