# The Pancake Ice Nursery

This is the server for a game that friends play through any line-by-line TCP client. Everyone shares one freezing bay, where they start plates of ice, nudge them together into rafts, and try to keep those whole through the swell. Seals that rest on a raft earn points for its owners, and whoever has the most points when the bay thaws wins the season.

## A first game
Build the server and start it:

    stet build
    tmp/main --listen 127.0.0.1:9000 --seed 40

In another terminal, connect with `nc 127.0.0.1 9000`. Type what follows each `>` below. Lines that begin with `*` are news, and one that begins with `?` would be a refusal.

    The Pancake Ice Nursery. What's your name?
    > ann
    Welcome, ann. Type help to learn the game.
    > start 14 11
    Slush gathers into plate 1.
    > start 19 11
    Slush gathers into plate 2.
    > nudge 1 to 2
    You give plate 1 a soft nudge.

The bay runs in real time, so the other news, the countdowns and the plates' places depend on when you type. Here the moves came five seconds after the server started, and `...` marks lines that are left out. After about seven seconds the plates meet, and a seal finds your raft:

    * A crabeater seal swims in. It needs 15 m2 and weighs 280 kg.
    * Plates 1 and 2 freeze together.
    * A fur seal hauls out on plate 1.
    > map
    ...
     8|                                                                        |
      |      ^           ^           /\/\                    v           v     |
    10|                             { A1@}+/\/\                                |
      |                              \/\/ { A2 }                               |
    12|                                    \/\/                                |
    ...
    Raft A: 8/12 m2, 100/140 kg, stiffness 1, plates 1 2
      @ A fur seal rests on plate 1 for 120 s more.
    A crabeater seal wants 15 m2 for 280 kg, and waits 237 s.
    Swell of 40 m comes in 88 s. It cracks rafts stiffer than 30.
    Slush: 26600 kg.
    Season 1 ends in 1188 s.

`A1` is plate 1 in raft A, `+` is a bond, `@` is the seal, and the arrows show the current. The seal takes 8 of the raft's 12 square meters, and 100 of the 140 kg that it can float. Wait two minutes for its rest to end, and you have your first points:

    ...
    * A fur seal leaves plate 1, well rested: ann +10.
    * A fur seal hauls out on plate 1.
    > who
    Season 1 ends in 1068 s.
    ann: 10 points, plates 1 2
    > quit
    Goodbye.

`--seed` makes the swell and the seals repeatable, so leave it out for a new game each time. `--season SECONDS` sets a season's length, which can be from 30 to 7200 and is 1200 by default.

## Commands
| Command | What it does |
|-|-|
| `start X Y` | Gathers slush into a plate, X meters east and Y meters south |
| `nudge PLATE AIM [soft\|firm\|hard]` | Pushes a plate's raft. AIM is a compass point, `to 4`, or `to 4 5` for the notch between two plates |
| `cut PLATE PLATE` | Breaks a bond |
| `melt [raft] PLATE` | Turns a plate back into slush, or with `raft`, its whole raft. That's refused if the raft has a plate of another player who is in the bay |
| `map`, `look PLATE`, `who` | Show the bay, one plate and its raft, or the scores. An empty line also shows the bay |
| `seasons` | Shows the results of the last ten seasons in which someone scored |
| `help` | Explains the game, the commands and the map's symbols |
| `quit` | Leaves the bay |

## How to play
- **Knock, then join.** Plates that meet at up to 0.5 m/s freeze together. Faster ones chip, and half of the chips pile up as rim. A fresh plate has 6 m2 and floats 70 kg. Two hard knocks make it round, with 5 m2 and 160 kg. What counts is the speed at which plates meet, and they slow as they glide. So knock from close by, since even a hard nudge from far off can end in a freeze.
- **Stay supple.** A bond adds 1 to its raft's stiffness, 2 after a minute and 3 after two. A swell comes every two minutes, and the longer its waves, the less stiffness it allows. A raft that's too stiff strains across its middle (`!!` on the map) and cracks there. To save it, cut bonds that it can spare. Strain builds bond by bond, so a raft whose middle moves, as when you melt a plate, may outlast a swell even though it stays too stiff.
- **Host seals.** They run from a fur seal (8 m2, 100 kg, 10 points) to an elephant seal (35 m2, 1100 kg, 150 points). One that rests for two minutes scores for the owners of its raft, as it is when the rest ends, even those who are away.
- **Earn your share.** You get the seal's points times your plates, divided by the raft's plates and rounded down. Leftover points go one each to the largest remainders, and among equal ones to whoever has the lowest-numbered plate in the raft. So two plates out of three earn 13 of a Ross seal's 20 points.
- **Win the season.** Points last the season, even if you leave. `map` and `who` show how long it has left, and everyone is warned when that falls to 120 s and to 10 s. After its last second the bay thaws: every plate melts, every seal leaves without scoring, and those with the most points win. The next season starts at once, with every score at 0.

## Limits
- Nothing is saved over a restart, not even the record of seasons.
- Names have no passwords, since this is a game among friends. Whoever gives an absent player's name has their plates and points.
- Nobody can score in a season of 120 s or less, since the thaw comes before any seal can finish its rest.
- An idle player keeps their plates until the thaw.
- If your network vanishes, the server hangs up once your machine has taken none of what it was sent for a minute. Then you can come back by your name. That needs the server's system to tell what a client has taken. Linux and macOS do, but Windows doesn't and gVisor may not. There your name stays taken until the system gives up on the connection, which can take many minutes.
- A client with a full buffer that takes just a few bytes a minute may be dropped too.
- Plates may ride over each other in a crush, and keep their room.

## What's proved
`stet prove` shows that these rules hold in every possible game. The next section says where each proof stops.
- **Ice.** The slush and the plates always weigh the same in all, and what's chipped off an edge becomes rim or slush.
- **Rafts.** The plates of a raft are joined by chains of bonds, no bond leads out of it, and every plate is in exactly one raft.
- **Seals.** After every move and every second, each raft has the room and the flotation for its seals, and each of them lies on a plate of its own. No second ends with a seal in the water that some raft could take. A seal stays until its rest is over, as long as its plate does and its raft can carry all its seals.
- **Shares.** A rested seal's shares add up to exactly its points, and go only to its raft's owners. Each owner gets their part rounded down, or one point more, and more plates never earn less. Until the thaw, shares are all that changes a score.
- **Winners.** If anyone scored, the season's recorded winners are exactly those with the most points. A result never changes, and is dropped only once there are ten newer ones.
- **The thaw.** It comes just when the season's seconds run out. Then all the ice is slush, and the next season starts with its whole length and no plate, bond, seal or point.
- **Collisions.** Rafts that run into each other at up to 0.5 m/s aren't chipped, and they freeze together unless the two plates that touch are waiting to freeze. If they meet any faster, they don't freeze, and just those two plates lose some edge, if they have any. No plate of one raft can then freeze to the other until a wait is over. Drifting, even into the shore, chips nothing.
- **The swell.** Only a move, the thaw or a running swell breaks a bond. The swell breaks one only if it was strained already and its raft is too stiff.
- **Moves.** No plate ever changes hands, and only `melt` or the thaw removes one. A nudge changes only the plates of one raft, and no other move changes a plate that stays. A move breaks no bond but the one that it cuts, or those of the plates that it melts. You're never refused `melt PLATE` for your own.
- **Your plates.** While you're in the bay, nobody else can join by your name, melt your plate, nudge a raft by it, or cut a bond between two of yours. But others can push your raft by a plate in it that's theirs or an absent player's, and a dropped connection counts as leaving.
- **Melting a raft.** `melt raft` works just when the plate exists, and every plate of its raft is yours or an absent player's. Then the whole raft is gone, and every other plate and bond is just as it was. Otherwise it's refused, and nothing changes. The reply is made from a list of exactly the melted plates, lowest first.
- **The map.** The picture has a label for every plate and a `!!` for every strained bond, and nothing covers them. No two labels touch on a row. The list below it has every raft of two or more plates, every strained bond and every seal.
- **The clock.** Working out a second of the game always ends and never crashes, unless memory runs out, or a score or a season's number reaches 2^63.

## What's only tested
`stet test --scripts` tries these on examples and on random play, but nothing proves them.
- **The game's figures.** Tests check a plate's room and flotation, a seal's size and points, how much a knock chips, a raft's stiffness, a swell's limit, and how long a rest, a strain or a wait to freeze lasts.
- **Seals.** Tests check which raft a seal picks, and which seals an overloaded raft keeps.
- **Shares and winners.** A leftover point goes to the right owner. Every finished rest is paid for just once, and no unfinished one is. Points from a season's last second count.
- **The thaw.** The swell starts over, and no wait to freeze carries over.
- **Collisions.** Tests check how rafts move, which plates touch, and how fast they meet. A crack or a cut starts a wait to freeze, as a knock does, and nothing else starts one.
- **The swell.** It does crack a raft that's too stiff, if the raft's middle stays put.
- **Moves and your plates.** `start`, `nudge` and `cut` work whenever they should. Each connection plays and leaves under its own name.
- **The map.** No label is repeated, and nothing else reads as one. Two waiting seals whose lines read the same get a line each. Tests also check the line of lone plates, where things are drawn, and how the picture and the list are put together.
- **The clock.** The server works out one second of the game each second.
- **Words.** Tests check how your lines are read, and all that you're told: the replies, including how melted plates are written out, which refusal you get, the news and who hears it, the warnings, `who`, `look`, `seasons`, and the words on the map.
- **Hanging up.** The server drops a client that takes nothing, and keeps one that only watches. `PROGRAM=tmp/main slow/outages.py` tries that with real lost packets, in four minutes.

A command's own lookups and arithmetic are checked each time it runs, and so is that the map has room for its marks and letters for its rafts. If such a check fails, the move is undone and that one connection ends.

## The code
NOTES.md has the rules that must always hold, and the smaller ones that this page leaves out. The modules are in src/:
- `sea`, `plates`, `bonds`, `ice` and `rafts` are what the bay is made of.
- `motion`, `swell` and `seals` are what happens in it. `bay` runs them, and collects their `events`.
- `shares` divides a seal's points, and `seasons` keeps the season's clock, the scores and the record. A `countdown` times seasons, seals and the swell.
- `game` adds the `players`, and runs each second. Its part `moves` has the moves and who may make them, and `audience` decides who hears which news.
- `commands` reads what players type, `aims` works out which way a nudge goes, and `refusals` says why a move can't be made.
- `chart` draws the map on a `canvas` and answers `look`, and `standings` answers `who`.
- `main` and `talk` serve it all, and `stalls` notices a client that has stopped taking what it's sent.

A module's tests are in it or beside it, except that src/game.tests covers `audience` and `standings`. They get ready-made ice from src/building.tests, and read maps with src/reading.tests. The tests in src/scenes/ play against the whole server on a simulated network, with the helpers in src/main.tests. test/full_bay.stet fills the built server over real sockets.
