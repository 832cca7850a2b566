# The Towpath Walker

A game for the terminal. You lead a barge on foot through a hilltop canal, and have until dusk to
earn the 160 shillings that you owe on it. Heavy cargo pays best but needs deep water, every lock
that you fill drains the stretch above it, and the springs are slow.

    stet build
    tmp/main              # a new day
    tmp/main --seed 7     # a day that always starts the same way

It needs a window of at least 80 by 24. The top shows the canal beside you in cross section. Below
that is a chart of the whole network, with the depth of each stretch and the water's account.

| Key | What it does |
|-|-|
| ← → or h l | Walk |
| ↑ ↓ or k j | Turn at a junction |
| Space or Enter | Work the gate or sluice that you're standing at |
| r | Tie up, or cast off |
| 1 2 3 | Load a job at a wharf |
| x | Dump the cargo, to float free |
| w | Wait until something happens |
| . | Wait one minute |
| ? | Help |
| q | Quit |

To pass a lock, raise the near sluice, wait for the level, and open the gate. Walk on until the
barge is in, and go back to shut the gate. Then do the same at the far end. If you wait for another
boat, one lockful does for both, and its crew tip you. If a stretch is too shallow, raise both
sluices of the lock above it to let water down.

## What's proved
- The canal always holds what it held at dawn, plus what the springs gave, less what went to the
  river. A spillway never draws a stretch below full.
- A gate opens only between equal levels, and a lock's two gates are never open together.
- Through a gate or a sluice, water runs only from the higher side, and never past level. None
  passes an end that's shut.
- No boat passes a shut gate, or moves from or into water that's shallower than it draws.
- Another crew neither set a lock for their boat nor enter it, unless the stretch beyond is deep
  enough at that moment.
- At a lock that you or your barge is at, nothing moves but the gear that you stand at and work.
- A job's pay is added once, in full, when you and the barge reach its wharf. A cargo leaves the
  barge only then, or when you dump it.

## What's only tested
- That the map fits together. The proofs take its word for which water lies where.
- That spillways run downhill, and a sluice does bring its gate level.
- That the rope never stretches, a chamber never holds three boats, and tips are paid for sharing.
- That crews allow for their own lockful, get through locks, and don't jam the canal.
- The balance, with scripted players. One that minds the water wins a little over half of its days.
  Always taking heavy cargo wins about a third, middling about a quarter, and light none. The test
  plays 500 days that the game wasn't tuned on. On the 20 that it was, minding the water wins 16.
- The screen and the keys.

## The code
| In src/ | What it has |
|-|-|
| basin, lock, canal | The water: how it runs, one lock, and the whole account |
| atlas | The map |
| boat, crew, traffic | How any boat moves, how a crew work a lock, and the other boats together |
| cargo, game | The jobs, and the rules of a day |
| app, view, words | The interface's state, its layout and keys, and its text |
| picture, scenery, scene, chart | The drawing |
