# The Pancake Ice Nursery

A game for any line-by-line TCP client. Everyone shares one freezing bay, where they start plates of ice, nudge them together into rafts, and try to keep those afloat through the swell while seals rest on them.

    stet build
    tmp/main --listen 127.0.0.1:9000

Then connect, as with `nc 127.0.0.1 9000`, give a name, and type:

    start 14 11
    start 19 11
    nudge 1 to 2

In a few seconds the plates freeze into a raft that a fur seal will take. An empty line shows the map, and `help` has its key. Lines that begin with `*` are news, and those with `?` are refusals. `--season SECONDS` sets a season's length, from 30 to 7200 and 1200 by default. `--seed 1` makes the server's dice repeatable.

| Command | What it does |
|-|-|
| `start X Y` | Gathers slush into a plate, X meters east and Y meters south |
| `nudge PLATE AIM [soft\|firm\|hard]` | Pushes a plate's raft. AIM is a compass point, `to 4`, or `to 4 5` for the notch between two plates |
| `cut PLATE PLATE` | Breaks a bond |
| `melt [raft] PLATE` | Turns a plate back into slush, or with `raft`, its whole raft. That's refused if the raft has a plate of another player who is in the bay |
| `map`, `look PLATE`, `who` | Show the bay, one plate and its raft, or the scores |
| `seasons` | Shows the results of the last ten seasons in which someone scored |
| `help`, `quit` | |

## How to play
- **Knock, then join.** Plates that meet at up to 0.5 m/s freeze together. Faster ones chip, and half of the chips pile up as rim. A fresh plate has 6 m2 and floats 70 kg. Two hard knocks make it round, with 5 m2 and 160 kg.
- **Stay supple.** A bond adds 1 to its raft's stiffness, 2 after a minute and 3 after two. A swell comes every two minutes, and the longer its waves, the less stiffness it allows. A raft that's too stiff strains across its middle (`!!` on the map) and cracks there, unless you cut bonds that it can spare.
- **Host seals.** They run from a fur seal (8 m2, 100 kg, 10 points) to an elephant seal (35 m2, 1100 kg, 150 points). One that rests for two minutes scores for the owners of its raft, as it is when the rest ends, even those who are away.
- **Earn your share.** You get the seal's points times your plates, divided by the raft's plates and rounded down. Leftover points go one each to the largest remainders, and among equal ones to whoever has the lowest-numbered plate in the raft. So two plates out of three earn 13 of a Ross seal's 20 points.
- **Win the season.** Points last the season, even if you leave. `map` and `who` show how long it has left, and everyone is warned when that falls to 120 s and to 10 s. After its last second the bay thaws: every plate melts, every seal leaves without scoring, and those with the most points win. The next season starts at once, with every score at 0.

## Limits
- Nothing is saved over a restart, not even the record of seasons.
- Names have no passwords, since this is a game among friends. Whoever gives an absent player's name has their plates and points.
- An idle player keeps their plates until the thaw.
- Plates may ride over each other in a crush, and keep their room.

## What's proved
- **Ice.** The slush and the plates always weigh the same in all, and what's chipped off an edge becomes rim or slush.
- **Rafts.** The plates of a raft are joined by chains of bonds, no bond leads out of it, and every plate is in exactly one raft.
- **Seals.** After every move and every second, the seals on each raft fit within the room and the flotation of its plates, and each lies on a plate of its own that's still there. No second ends with a seal in the water that some raft could take. A seal stays until its rest is over, as long as its plate does and its raft can carry all its seals. Each plate's room and flotation, each seal's size, the length of a rest, which raft a seal picks and which seals an overloaded raft keeps are only tested.
- **Shares.** A rested seal's shares add up to exactly its points. Each owner of its raft has one, and nobody else does. A share is its owner's part rounded down, or one point more, and more plates never earn less. Until the thaw, a second adds to each score just that player's shares of the rests that the bay reports, and no move, joining or leaving changes one. Each seal's points, who gets a leftover point, and that the bay reports each finished rest once and no others are only tested.
- **Winners.** If anyone scored, a season's end puts on the record exactly those with the most points. A result there never changes, and is dropped only once there are ten newer ones. That the last second's points count toward it, and how it's announced and listed, are only tested.
- **The thaw.** Each second takes one off the season's count, and the thaw comes just when that runs out. Then all the ice is slush, and the next season starts with its whole length and no plate, bond, seal or point. The warnings, the new swell, and that no plates start the season wet are only tested.
- **Collisions.** When two rafts run into each other at up to 0.5 m/s, nothing is chipped, and they freeze unless the two plates are still wet from a knock, a crack or a cut. Any faster, they don't freeze, and just those two plates lose some edge, if they have any. That leaves every pair of plates between the rafts wet, and a wet pair never freezes. Drifting, even into the shore, chips nothing. Which plates touch, how fast, and how long they stay wet are only tested.
- **The swell.** Apart from the thaw, a second breaks a bond only while the swell runs, if that bond was strained before the second began and its raft is too stiff. A raft's stiffness, each swell's limit, how long a bond is strained first, and that the swell does crack such rafts are only tested.
- **Moves.** No plate ever changes hands, and only `melt` or the thaw removes one. A nudge changes only the plates of one raft, and no other move changes a plate that stays. A move breaks no bond but the one that it cuts, or those of the plates that it melts. You're in the bay from joining until you leave. Meanwhile nobody else can join by your name, melt your plate, nudge a raft by it, or cut a bond between two of yours. You're never refused `melt PLATE` for your own. That each connection plays and leaves under its own name is only tested.
- **Melting a raft.** `melt raft` works just when the plate is there, and every plate of its raft is yours or an absent player's. Then all of those are gone, every other plate and bond is just as it was, and the reply is made from a sorted list of exactly those plates. Otherwise it's refused, and nothing changes. How the reply writes out that list, which refusal you get, and that each seal's slide is announced once are only tested.
- **The map.** Its list has a line for every raft of two or more plates, every strained bond and every seal. Its picture has a label for every plate and a `!!` for every strained bond, and nothing covers them. Where they're drawn, what the lines and labels say, the line of lone plates, and framing and joining the parts are only tested.
- **The clock.** Working out a second always ends, and no state of the game can make it panic, short of a score or a season's number of 2^63. That doesn't cover running out of memory, and that the server runs one each second is only tested.

Motion, what `who` lists, the news and the protocol are only tested.

A command's own lookups and arithmetic are checked at run time, and so is that the map has room for its marks and letters for its rafts. A failure there undoes the move and ends that one connection.

## The code
In src/, `sea`, `plates`, `bonds`, `ice` and `rafts` are what the bay is made of. `motion`, `swell` and `seals` are what happens in it, and `bay` runs them. `shares` divides a seal's points, and `seasons` keeps the clock, the scores and the record. `game` adds the players, `commands` is what they type, `chart` and `canvas` are what they see, and `talk` and `main` serve it.
