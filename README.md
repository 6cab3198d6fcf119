# The Pancake Ice Nursery

A game for any line-by-line TCP client. Everyone shares one freezing bay, where they start plates of ice, nudge them together into rafts, and try to keep those afloat through the swell while seals rest on them.

    stet build
    tmp/main --listen 127.0.0.1:9000

Then connect, as with `nc 127.0.0.1 9000`, give a name, and type:

    start 14 11
    start 19 11
    nudge 1 to 2

In a few seconds the plates freeze into a raft that a fur seal will take. An empty line shows the map, and `help` has its key. Lines that begin with `*` are news, and those with `?` are refusals. `--seed 1` makes the server's dice repeatable.

| Command | What it does |
|-|-|
| `start X Y` | Gathers slush into a plate, X meters east and Y meters south |
| `nudge PLATE AIM [soft\|firm\|hard]` | Pushes a plate's raft. AIM is a compass point, `to 4`, or `to 4 5` for the notch between two plates |
| `cut PLATE PLATE` | Breaks a bond |
| `melt PLATE` | Turns a plate back into slush |
| `map`, `look PLATE`, `who` | Show the bay, one plate and its raft, or the scores |
| `help`, `quit` | |

## How to play
- **Knock, then join.** Plates that meet at up to 0.5 m/s freeze together. Faster ones chip, and half of the chips pile up as rim. A fresh plate has 6 m2 and floats 70 kg. Two hard knocks make it round, with 5 m2 and 160 kg.
- **Stay supple.** A bond adds 1 to its raft's stiffness, 2 after a minute and 3 after two. A swell comes every two minutes, and the longer its waves, the less stiffness it allows. A raft that's too stiff strains across its middle (`!!` on the map) and cracks there, unless you cut bonds that it can spare.
- **Host seals.** They run from a fur seal (8 m2, 100 kg, 1 point) to an elephant seal (35 m2, 1100 kg, 15 points). One that rests for two minutes scores for everyone with a plate in its raft.

## What's proved
- **Ice.** The slush and the plates always weigh the same in all, and what's chipped off an edge becomes rim or slush.
- **Rafts.** The plates of a raft are joined by chains of bonds, no bond leads out of it, and every plate is in exactly one raft.
- **Seals.** After every move and every second, the seals on each raft fit within the room and the flotation of its plates, and each lies on a plate of its own that's still there. No second ends with a seal in the water that some raft could take. A seal stays until its rest is over, as long as its plate does and its raft can carry all its seals. Each plate's room and flotation, each seal's size, the length of a rest, which raft a seal picks and which seals an overloaded raft keeps are only tested.
- **Collisions.** When two rafts run into each other at up to 0.5 m/s, nothing is chipped, and they freeze unless the two plates are still wet from a knock, a crack or a cut. Any faster, they don't freeze, and just those two plates lose some edge, if they have any. That leaves every pair of plates between the rafts wet, and a wet pair never freezes. Drifting, even into the shore, chips nothing. Which plates touch, how fast, and how long they stay wet are only tested.
- **The swell.** A second breaks a bond only while the swell runs, if that bond was strained before the second began and its raft is too stiff. A raft's stiffness, each swell's limit, how long a bond is strained first, and that the swell does crack such rafts are only tested.
- **Moves.** No plate ever changes hands, and only `melt` removes one. A nudge changes only the plates of one raft, and no other move changes a plate that stays. A move breaks no bond but the one that it cuts, or those of the plate that it melts. You're in the bay from joining until you leave. Meanwhile nobody else can join by your name, melt your plate, nudge a raft by it, or cut a bond between two of yours. You're never refused melting your own. That each connection plays and leaves under its own name is only tested.
- **The map.** Its list has a line for every raft of two or more plates, every strained bond and every seal. Its picture has a label for every plate and a `!!` for every strained bond, and nothing covers them. Where they're drawn, what the lines and labels say, the line of lone plates, and framing and joining the parts are only tested.
- **The clock.** Working out a second always ends, and no state of the game can make it panic, short of a score of 2^63. That doesn't cover running out of memory, and that the server runs one each second is only tested.

Motion, scores, the news and the protocol are only tested.

A command's own lookups and arithmetic are checked at run time, and so is that the map has room for its marks and letters for its rafts. A failure there undoes the move and ends that one connection.

## The code
In src/, `sea`, `plates`, `bonds`, `ice` and `rafts` are what the bay is made of. `motion`, `swell` and `seals` are what happens in it, and `bay` runs them. `game` adds the players, `commands` is what they type, `chart` and `canvas` are what they see, and `talk` and `main` serve it.
