# Reviews

## 2027-01-07, at 95c2187
**No bug found.**

### What was tried
On the built server, over real sockets:
- Odd names and commands, huge numbers, control bytes, lines of 255 to 257 bytes, half a line while news arrives, and a client that closes its sending side.
- A whole season with a shared raft, a rest that scored for an absent player, `melt raft` on shared and abandoned rafts, the thaw and a restart.
- Twenty callers after one name at once, 300 quick rejoins, 200 idle players and one more, and a client that reads nothing. Up to 190 clients flooded a full bay with `map`: the clock kept time, and others were answered within 25 ms.

On a scratch copy whose clock was stepped by hand, five players played at random for 72 seasons of 700 s, coming and going, with up to 46 plates. A separate model checked the ice, the rafts, their loads, the map's marks, that cracked bonds were first shown as strained, 1,643 rests' shares, the winners, `who`, and 2,034 uses of `melt raft`. Nothing differed.

### For the owner to decide
These follow README.md and NOTES.md, but could hurt a player. Worst first:
1. **A dropped connection can cost a whole raft at once.** ann's connection closed while a seal rested on her raft. 50 ms later cy's `melt raft 1` melted it, and the seal slid off. She came straight back to `ann: 0 points, no plates`. Should an absent player's plates be safe for a short while?
2. **One plate from a rival blocks `melt raft`.** bo froze his plate 3 to ann's plates 1 and 2, and her `melt raft 1` gave `? Plate 3 belongs to bo.` This is the open question in NOTES.md.
3. **That plate is also a handle on her raft.** bo could nudge the raft by it. Once he had quit, so could cy, who had no plates: `nudge 3 w hard` moved ann's plates 4 m in 5 s while she was in the bay. Should a stranger be able to push a raft that a present player has plates in?
4. **Four idle players can shut out everyone else until the thaw.** With ten plates each, a newcomer's `start` gave `? There isn't enough slush.`, and `melt raft 1` was refused. One person can take four names. You have accepted idle players' plates, and names without passwords, so this is only a reminder of what they allow together.
5. **Nobody can score in a season of 120 s or less,** since a rest takes 120 s. `--season` allows 30 and up, as you asked, and gives no warning.

## 2027-01-07, second review, at db05c73
**Two small bugs,** both in what players are shown. Neither loses ice or points.

### Bugs
Both were seen on the built server, with `--seed 8` and the first moves sent after second 1.

1. **When a raft cracks into three pieces, an owner can miss some of its cracks.**
   - Input: bo types `start 10 7`. ann starts plates at `18 11`, `22 7`, `22 11`, `26 7` and `26 11`. bo types `nudge 1 to 2`, and ann nudges 3, 4, 5 and 6 `to 2`. All six freeze into one raft. Both wait until the swell has passed, at second 120.
   - Right: both hear that bonds 3-4, 4-6 and 1-3 break. NOTES.md sends news of bonds to those with plates in the rafts concerned, and all three were bonds of bo's raft.
   - Seen: both heard all three groan, and ann heard all three break. bo heard only `* Crack! The swell breaks bond 1-3.`, the last of the three.
   - Such breaks are common. In random play, 163 of 561 left three or more pieces.
2. **On the map, two labels can run together and read as another plate.**
   - Input: ann starts plates at `2 6`, `6 6`, `10 2`, `14 2`, `14 14`, `18 10`, `22 6`, `22 10` and `22 14`. Once a second for 13 s, she sends `nudge N nw hard` for each N from 1 to 9. A second later she types `map`.
   - Right: plates 1 and 2 can each be read. README.md promises a label for every plate, and allows plates to ride over each other.
   - Seen: the picture's second row began `( (12  )`. So it showed a plate 12, which didn't exist, and no plate 1 or 2. The list below it was right, and so was the picture a second later.
   - It takes a crush. Larger ones on the scratch copy gave `411` and `319`, but none of 72,000 maps of play at a human pace had it.

### What was tried
On the built server:
- Bad and extreme options, a port in use, IPv6, and names that look like HTTP or like commands.
- The timeouts, in real time. No name, half a name and a refused name were dropped after 60 s, and half a command after 600 s, with news arriving. An idle player was still connected after 16 minutes.
- A client that vanishes without closing its connection.

On a scratch copy that was stepped by hand and printed exact positions, about 25 hours of play with up to 40 plates: left to drift, nudged at random, and crushed into a corner or onto one plate. No plate left the bay, no raft bent, and no speed ran away. The waits to freeze after a knock, a crack and a cut held, counted in whole seconds. Nothing panicked, and no second or map that was timed took over 5 ms.

### For the owner to decide
All were seen on the built server. Worst first:
1. **A player whose network vanishes is locked out for most of a season.** ann's client stopped answering packets, as when a laptop loses its wifi. Her new connections got `? Someone here has that name. Pick another.` for about 950 s, of a season's 1200. NOTES.md's hang-up after "a minute in which a client takes none of what's waiting for it" didn't come, though news was being sent. That timing is the server library's and the system's, so it isn't counted as a bug. Should she get her name back sooner? Dropping her sooner would also expose her raft sooner, as in the first review's point 1.
2. **A raft can be too stiff for a whole swell and not crack,** if its middle moves. With `--seed 8`, after second 1, start plates at `14 15`, `18 15`, `22 7`, `22 11`, `22 15`, `26 7` and `26 11`, and nudge all the others `to 2`. After second 108, type `melt 1`. The map said `(too stiff!)` for all 20 s, but bond 2-5 eased from 72%, while bonds 4-7 and 3-6 started from nothing and reached only 84%. README.md names cutting as the only escape. Is this a fair trick?
3. **A hard nudge isn't always a hard knock.** README.md says that two hard knocks make a plate round. After `start 14 11`, `start 19 11` and `nudge 1 to 2 hard`, the same nudge 20 s later froze the two together, still worn, since plate 1 slowed on its way. That follows the rule of 0.5 m/s. Should `help` say to knock from close by?
