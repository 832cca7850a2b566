# The Towpath Walker

A game for the terminal. You lead a barge on foot through a hilltop canal, and have until dusk to
earn the 170 shillings that you owe on it. Heavy cargo pays best but needs deep water, every lock
that you fill drains the stretch above it, and the springs are slow.

    stet build
    tmp/main              # a new day
    tmp/main --seed 7     # a day that always starts the same way

It needs a window of at least 80 by 24. The top shows the canal beside you in cross section. Below
that is a chart of the whole network, with the depth of each stretch and the water's account.

| Key | What it does |
|-|-|
| ← → or h l | Walk |
| ↑ ↓ or k j | Turn at a junction |
| Space or Enter | Work the gate or sluice that you're standing at |
| g | Go to a wharf. Its number picks it, and g again picks the cargo's |
| r | Tie up, or cast off |
| 1 2 3 | Load a job at a wharf |
| x | Dump the cargo, to float free |
| w | Wait until something happens |
| . | Wait one minute |
| ? | Help |
| q | Quit |

To pass a lock, raise the near sluice, wait for the level, and open the gate. Walk on until the
barge is in, and go back to shut the gate. Then do the same at the far end. If you wait for another
boat, one lockful does for both, and its crew tip you. A crew who see you close behind keep a berth
for you for 12 minutes. If a stretch is too shallow, raise both sluices of the lock above it to let
water down. After ten minutes the lock-keeper drops them, though he waits while you're at that lock
or the barge is in it. The Summit and the Colliery have only their springs.

On a journey (`g`) she does all that walking and gear for you, a minute at a time, and waits for a
boat that could share her lock. She stops to ask before a lock that has too little water, and ends
the journey rather than wait for water at a lock that's draining it away. Cargo, and letting water
down, are left to you. Any key ends a journey.

## What's proved
These hold for every command, from a key or a journey, on any day and at any minute of it.

**The water**
- The canal always holds what it held at dawn, plus what the springs gave, less what went to the
  river.
- Each minute the springs give what's due. After that, water moves only from the higher side of an
  open gate or a raised sluice, and never past level, or else over a spillway. Each run is judged by
  the levels at its own moment. Nothing else moves any water.
- A spillway takes just what's above full, to a lower stretch or the river, so no stretch ends a
  minute overfull.
- A gate opens only between equal levels, and a lock's two gates are never open together.

**The boats**
- The barge and the other boats move one spot a minute at most, or through one open gate. For
  another boat, that gate is open as the minute starts or as it ends.
- None moves from or into water that's shallower than it draws, and a chamber never holds three.
- Another crew neither set a lock for their boat nor enter it, unless the stretch beyond is deep
  enough at that moment. Once they're in the chamber they may carry on.
- While a crew hold a chamber for you, no other crew are in it, and none works its lock. Only the
  barge's coming in ends the hold before its time is up.

**You**
- You walk a step at a time, and the rope never stretches. The barge moves only as you walk with it
  in tow, and it's tied up or cast off only by the command for that.
- While you're at a lock, or the barge is in its chamber, nobody else works it, and you work only
  the gate or sluice that you stand at. This doesn't cover a barge that you've left outside.
- Any other lock is worked only for a crew who are at it, or by the lock-keeper.
- A command that's refused changes nothing, and any other takes one minute.

**The lock-keeper**
- Once both sluices of a lock have been up for ten minutes in a row, he drops them, as soon as you
  aren't at that lock and the barge isn't in it. That's in the minute's news, and the lock ends that
  minute with the water that it had.
- He touches nothing else: no gate, no sluice that's up alone, and no pair that has been up for less
  time. So while no lock has both sluices up, he leaves the canal just as it is.

**The pay**
- A cargo comes aboard only when you load what your wharf offers, which is a job to another wharf at
  the fare for that journey.
- Only a delivery changes what a wharf offers, and it changes only that job. So a job that you dump
  is still on offer.
- A cargo is paid for once, in full, when you and the barge reach its wharf. It leaves the barge
  only then, or when you dump it.
- You're tipped once for each crew that thanks you.

**Journeys**
- Each minute of a journey gives the game one command at most: to walk, work gear, handle the rope
  or wait. No cargo comes aboard, and none leaves unless it's paid for.
- A journey checks the water before each lock. If there's too little, it neither works that lock nor
  takes the barge in, unless the lock has been allowed. Once the barge is in, it may carry on.
- That check always fails if the stretch beyond is too shallow for the barge at that moment.
- A journey never waits for water in a stretch while you're at a lock below it with both sluices
  up. That it then ends and says why, and still waits anywhere else, is only tested.
- No key but `y` allows a lock, and then only the one that you were asked about. That a journey
  never allows a lock by itself, or starts with one allowed, is only tested.

## Where the proofs stop
- They take the map's word for which water lies where and where each spillway leads, and share with
  the code how a depth, a distance and a fare are worked out. They also take its figures for a full
  stretch, each draught, the rope's length, a chamber's two berths and a hold's 12 minutes. Those
  are tested.
- They say when water and boats may move. That they do move, and how fast, is tested. So is that
  your commands are accepted when they should be.
- Who thanks you is proved one crew's turn at a time: a tip is owed if the barge stays beside them
  from when their way in is open until their way out is. It then stays owed, and they pay as they
  leave. That those turns add up to the right tip over a whole passage is tested.
- A journey's check of the water should also allow for what lockfuls will draw, so as not to ground
  the barge or strand another boat. Those sums are only tested.
- They cover the game's state, and not what the screen says of it.
- They're about commands that finish. Indexes and overflow are checked at run time where the
  compiler couldn't rule them out, and a key that failed such a check would change nothing.

## What's only tested
- That the map fits together, and a sluice does bring its gate level.
- That crews allow for their own lockful and all that are due, and wait for a boat in another
  chamber that they'd strand. So if you work no gear they strand no boat, apart from the short waits
  that NOTES.md gives, and never wait on each other for good.
- When a crew hold a gate for you, that you're told of it, and that the barge can then get in.
- That the lock-keeper costs nothing, that his news ends a wait and doesn't stop a journey, and that
  a minute in which he drops nothing goes just as it would without him.
- That a delivery does bring a new job, and which one it is.
- When a wait ends, and how the purse is added up.
- That a journey follows its rules minute for minute, ends when it should, is never refused and
  never goes in circles. It's compared with a plain model, from generated muddles of barge and gear.
- That a journey which gives up waiting says what took most of the time.
- The balance, with scripted players who use journeys and answer `y`. Of 5,000 days, one that minds
  the water wins 53%. Always taking heavy cargo wins 29%, middling 27%, and light none. The test
  plays 500 of those days. On each of days 0 to 519, minding the water earns at least half the debt,
  by journey or by hand.
- The screen and the keys, including the pay, the purse and the water's account as they're shown.
- That a sluice does what its advice says, that a key on offer isn't refused, and that you're
  advised to dump the cargo only where the barge then floats.

## The code
| In src/ | What it has |
|-|-|
| basin, lock, canal | The water: how it runs, one lock, and the whole account |
| downhill, proofs/ | What the claims mean by downhill, and the longer proofs. Neither is built |
| atlas | The map |
| boat, crew, traffic | How any boat moves, how a crew work a lock, and the other boats together |
| keeper | The lock-keeper, and his count for each lock |
| cargo, game | The jobs, and the rules of a day |
| journey | What she does next on her way to a wharf |
| app, view, words | The interface's state, its layout and keys, and its text |
| picture, scenery, scene, chart | The drawing |
