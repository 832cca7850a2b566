# The Towpath Walker

This is a game for the terminal, about making a little water go a long way. You lead a barge on foot
through a hilltop canal, and carry cargo between its five wharves. You have from 04:00 until dusk at
22:00 to earn the 170 shillings that you owe on the barge. Heavy cargo pays best but needs deep
water, every lock that you fill drains the stretch above it, and the springs are slow.

Build it and run it in a window of at least 80 columns by 24 rows.

    stet build
    tmp/main              # a new day
    tmp/main --seed 7     # a day that always starts the same way

## A first delivery
1. Run `tmp/main --seed 31`, and press Space to close the help. It's 04:00 at the Quarry, and one of
   the three jobs on offer begins "Press 3: granite to Woolpack".
2. Press `3`. The screen says "You load granite for Woolpack."
3. Press `g` to list the wharves, and `g` again to choose the cargo's. The screen says "You make for
   Woolpack. Any key stops you."
4. Leave the keys alone for a few seconds, while you tow the barge down through Fell Lock. At 04:33
   the screen says "You deliver the granite, and earn 10 shillings.", and the top line ends with
   "Purse 10/170s".

Woolpack now offers you three jobs of its own. Your lockful came out of the Summit, so the chart now
shows "Summit 4" in place of "Summit 5".

## How to play
The top of the screen shows the canal beside you in cross section. Below that is a chart of the
whole network, with the depth of each stretch and the water's account. On the chart you are `@`, the
barge is `B`, a wharf is `■`, and your cargo is bound for `◆`. The lines under it say what you can
do where you stand. Time passes only when you act or wait, and each action takes a minute.

| Key | What it does |
|-|-|
| ← → or h l | Walk |
| ↑ ↓ or k j | Turn at a junction |
| Space or Enter | Work the gate or sluice that you're standing at |
| g | Go to a wharf. Its number picks it, and g again picks the cargo's |
| r | Tie up, or cast off |
| 1 2 3 | Load a job at a wharf |
| x | Dump the cargo, to float free |
| w | Wait until something happens |
| . | Wait one minute |
| ? | Help |
| q | Quit |

**Cargo.** Every wharf offers a light, a middling and a heavy job, and the barge carries one at a
time. A full stretch is 5 marks deep. The barge draws 1 mark empty, and 2, 3 or 4 laden, so a heavy
job is the first to ground. You're paid as soon as you and the barge reach the cargo's wharf. Cargo
that you dump, or that's still aboard at dusk, pays nothing.

**Locks.** To pass a lock, raise the near sluice, wait for the level, and open the gate. Walk on
until the barge is in, and go back to shut the gate. Then do the same at the far end. The rope is
two steps long, so tie up if you need to walk where the barge can't follow.

**Other boats.** Four other boats use the same water. If you share a chamber with one, a single
lockful does for both, and its crew tip you 3 shillings. A crew who see you close behind keep a
berth for you for 12 minutes.

**Shallow water.** If a stretch is too shallow, you can wait for the springs, or raise both sluices
of the lock above it to let water down. After ten minutes the lock-keeper drops them, though he
waits while you're at that lock or the barge is in it. The Summit and the Colliery have no lock
above them, so they have only their springs.

**Journeys.** After `g`, the game does the walking and works the gear for you, a minute at a time,
and waits for a boat that could share your lock. It stops to ask before a lock that has too little
water. Cargo, and letting water down, are left to you. Any key ends a journey.

NOTES.md has the finer rules.

## What's proved
The compiler proves these rules for every command, from a key or a journey, at any minute of any
day.

**The water**
- The canal always holds what it held at dawn, plus what the springs gave, less what went to the
  river.
- Each minute the springs give what's due. After that, water moves only over a spillway, or from the
  higher side of an open gate or a raised sluice, and then never past level.
- A spillway takes just what's above full, to a lower stretch or the river.
- A gate opens only between equal levels, and a lock's two gates are never open together.

**The boats**
- In a minute, a boat moves one spot at most, or through one open gate. For another crew's boat,
  that gate is open as the minute starts or as it ends.
- No boat moves from or into water that's shallower than it draws, and no chamber holds three.
- Another crew neither set a lock for their boat nor enter it, unless the stretch beyond is deep
  enough at that moment. Once they're in the chamber they may carry on.
- While a crew hold a chamber for you, no other crew are in it or work its lock, and only the
  barge's coming in ends the hold early.

**You and the lock-keeper**
- A command that's refused changes nothing, and any other takes one minute.
- You walk a step at a time, and the rope never stretches. The barge moves only as you tow it, and
  is tied up or cast off only when you say so.
- You work only the gate or sluice that you stand at. Nobody else works a lock while you're at it or
  the barge is in its chamber. Any other lock is worked only by a crew at it, or by the lock-keeper.
- Once both sluices of a lock have been up for ten minutes in a row, he drops them as soon as you
  and the barge leave him free to. That's in the minute's news, and the lock ends the minute with
  the water that it had. He touches nothing else.

**The pay**
- A cargo comes aboard only when you load what your wharf offers, which is a job to another wharf at
  the fare for that journey.
- A cargo is paid for once, in full, when you and the barge reach its wharf. It leaves the barge
  only then, or when you dump it.
- Only a delivery changes what a wharf offers, and it changes only that job. So a job that you dump
  is still on offer.
- You're tipped once for each crew that thanks you. In each of a crew's turns, they come to owe that
  tip just if the barge has stayed beside them from when their way in was open until their way out
  is. It then stays owed, and they pay as they leave.

**Journeys**
- Each minute of a journey gives one command at most, which is to walk, work gear, handle the rope
  or wait. No cargo comes aboard, and none leaves unless it's paid for.
- A journey neither works a lock nor takes the barge into it if its check of the water fails, unless
  that lock has been allowed. Once the barge is in, it may carry on. The check always fails if the
  stretch beyond is too shallow for the barge at that moment.
- No key but `y` allows a lock, and then only the one that you were asked about.
- A journey never waits for water in a stretch while you're at a lock below it with both sluices up.

The proofs are about commands that finish. Where the compiler couldn't rule out a bad index or an
overflow, it's checked at run time, and a key that failed such a check would change nothing.

## What's only tested
- **The map and the figures.** The proofs take the map's word for which water lies where and where
  each spillway leads, and they share the code's sums for a depth, a distance and a fare. They also
  take its figures for a full stretch, each draught, the rope, a chamber's two berths and a hold's
  12 minutes. Tests check all of those.
- **Movement.** The proofs say only when water and boats may move. Tests check that they do, and how
  fast, that a sluice brings its gate level, and that your commands are accepted when they should
  be.
- **Lockfuls that are due.** Tests check that crews and journeys allow for the water that lockfuls
  will draw, so as not to strand a boat in another chamber, and that a journey also spares the
  barge. If you work no gear, crews strand no boat, apart from the short waits that rule 8 of
  NOTES.md gives, and never wait on each other for good.
- **Sharing a lock.** Tests check when a crew hold a gate for you, that you're told of it, and that
  the barge can then get in. They also check that a whole passage ends in the right tip.
- **The lock-keeper.** Tests check that he costs nothing, that his news ends a wait but not a
  journey, and that a minute in which he drops nothing goes just as it would without him.
- **Jobs and the purse.** Tests check which new job a delivery brings, and how the purse adds up.
- **Journeys.** They're compared minute for minute with a plain model, from generated muddles of
  barge and gear. That checks that one ends when it should, is never refused, never goes in circles,
  and never has a lock allowed without your `y`. Other tests check that it says why it ended, and
  what took most of a long wait.
- **The screen and the keys.** Nothing that the screen says is proved. Tests check the pay, the
  purse and the water's account as they're shown, how long a message stays up, and when a wait ends.
  They also check that a sluice does what its advice says, that a key on offer isn't refused, and
  that you're advised to dump the cargo only where the barge then floats.
- **The balance.** Scripted players use journeys and answer `y`. Over 5,000 days, one that minds the
  water won 53%, while always taking heavy cargo won 29%, middling 27% and light none. The tests
  play 520 of those days, and on each of them minding the water earns at least half the debt, by
  journey or by hand.

## The code
| In src/ | What it has |
|-|-|
| basin, lock, canal | The water: how it runs, one lock, and the whole account |
| atlas | The map |
| boat, crew, traffic | How any boat moves, how a crew work a lock, and the other boats together |
| water_rule | Whether there's water enough to take a lock, for a crew or a journey |
| keeper | The lock-keeper, and his count for each lock |
| boatwoman | Where she and the barge are, as the crews and the lock-keeper see it |
| cargo, game | The jobs, and the rules of a day. `Game.play` gives the order of a minute |
| journey | What she does next on her way to a wharf |
| app, view, words | The interface's state, its layout and keys, and its text |
| messages | What she has been told, and how long it stays up |
| picture, scenery, scene, chart | The drawing |
| game_claims, downhill, proofs/ | What the claims mean, and the longer proofs. None is built |

Each module's tests are beside it, and start from the boats and days in fixtures.tests. The tests in
src/play/ play the game by its keys, with a file for each subject and their helpers in driver.tests.
To check everything, run `stet prove --thorough` and then `stet test --thorough --scripts`.
