# Notes

## Open questions about the spec
- It gives no goal. A game is one day, and she wins by earning what she owes on the barge by dusk.
- It doesn't say how finely levels are compared. A level is a whole number of marks on a gauge, and
  two levels are equal when they read the same.
- It doesn't say whether time runs by itself. It passes only when she acts or waits.
- It doesn't say when a stretch is deep enough for a boat that's going up into it. Crews allow for
  the lockful that they'll draw from it. Once they're in the chamber they carry on, and wait there
  if it has dropped since. Another crew's lockful does that on about one day in twelve. Should they
  also allow for locks that other boats are working?
- It doesn't say whom a crew wait for. They hold a chamber even if the barge is tied up, and another
  boat may take the berth that they're holding. Should they wait only while she tows, and keep it?
- It doesn't say whether every day can be won. On about one in 10,000, the other boats keep the
  Summit so low that a careful player who won't dump heavy cargo earns under half the debt. Should
  crews spare a stretch that she's aground in?

## Rules that must always hold
1. No water appears or vanishes. What the canal holds is what it held at dawn, plus what the springs
   gave, less what the spillways sent to the river, in whole units.
2. A gate opens only between equal levels, whoever pushes it.
3. Water only runs downhill.
4. No boat passes a shut gate, or moves in water that's shallower than it draws.
5. Another boat takes a lock only when the stretch beyond is deep enough for it.
6. She works only the gate or sluice that she's standing at. Nobody else works a lock while she's at
   it, or her barge is in it.
7. A cargo is paid for once, in full, and only at the wharf that it's bound for.

## Other rules
- Each action takes a minute. One that's refused takes none, and changes nothing.
- A full stretch is 5 marks deep. Its spillway sends any more to the stretch below its lock, which
  for the Summit is Short, or to the river if there's none.
- The barge draws 1 mark empty, and 2, 3 or 4 laden. It floats in water exactly that deep.
- A sluice drops by itself when its gate opens. A gate opens only while the other end is shut, and
  a sluice can't be raised while either gate is open.
- Each end of a lock can hold one unit in its culvert. The account includes it.
- The advice at a sluice says what raising it would do if no other gear moved meanwhile. Its cost
  is what the lock will have taken when it comes level.
- The rope is two steps long. If the barge can't follow, she can't go on until she ties up.
- Boats pass each other anywhere, but a chamber holds two.
- A crew hold a chamber for up to 12 minutes if the barge is within nine steps behind them, in the
  same stretch, and she's no farther from the lock than it is.
- A crew tip her as they leave a chamber, if the barge stayed beside them from when their way in was
  open until their way out was. Nothing that she does after that loses the tip.
- Crews leave gates open behind them, and drop a sluice that she left up if they need that lock.
- The barge carries one job. It's unloaded as soon as she reaches its wharf with the barge.
- Every wharf offers one job of each weight. A job changes only when it's taken, and may be loaded
  even if it grounds the barge.
- Cargo that's dumped, or still aboard at dusk, pays nothing.
- `w` waits for half an hour at most. It stops at any news, when a raised sluice comes level or
  stops being so, when a boat comes or goes at her lock, or when a stretch becomes deep enough or too
  shallow for the barge.
- While the window is too small, the game stands still and takes none of its keys.
- Play goes on until dusk even once the debt is covered. Nothing is saved.
