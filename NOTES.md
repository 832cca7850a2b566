# Notes

## Open questions about the spec
- It gives no goal. A game is one day, and she wins by earning what she owes on the barge by dusk.
- It doesn't say how finely levels are compared. A level is a whole number of marks on a gauge, and
  two levels are equal when they read the same.
- It doesn't say whether time runs by itself. It passes only when she acts or waits.

## Rules that must always hold
1. No water appears or vanishes. What the canal holds is what it held at dawn, plus what the springs
   gave, less what the spillways sent to the river, in whole units.
2. A gate opens only between equal levels, whoever pushes it.
3. Water only runs downhill.
4. No boat passes a shut gate, or moves in water that's shallower than it draws.
5. Another boat takes a lock only when the stretch beyond is deep enough for it.
6. She works only the gate or sluice that she's standing at, and nobody works a lock for her.
7. A cargo is paid for once, in full, and only at the wharf that it's bound for.
