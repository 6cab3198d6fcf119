# Reviews

## 2027-01-07, at 95c2187
**No bug found.**

### What was tried
On the built server, over real sockets:
- Odd names and commands, huge numbers, control bytes, lines of 255 to 257 bytes, half a line while news arrives, and a client that closes its sending side.
- A whole season with a shared raft, a rest that scored for an absent player, `melt raft` on shared and abandoned rafts, the thaw and a restart.
- Twenty callers after one name at once, 300 quick rejoins, 200 idle players and one more, and a client that reads nothing. Up to 190 clients flooded a full bay with `map`: the clock kept time, and others were answered within 25 ms.

On a scratch copy whose clock was stepped by hand, five players played at random for 72 seasons of 700 s, coming and going, with up to 46 plates. A separate model checked the ice, the rafts, their loads, the map's marks, that cracked bonds were first shown as strained, 1,643 rests' shares, the winners, `who`, and 2,034 uses of `melt raft`. Nothing differed.

### For the owner to decide
These follow README.md and NOTES.md, but could hurt a player. Worst first:
1. **A dropped connection can cost a whole raft at once.** ann's connection closed while a seal rested on her raft. 50 ms later cy's `melt raft 1` melted it, and the seal slid off. She came straight back to `ann: 0 points, no plates`. Should an absent player's plates be safe for a short while?
2. **One plate from a rival blocks `melt raft`.** bo froze his plate 3 to ann's plates 1 and 2, and her `melt raft 1` gave `? Plate 3 belongs to bo.` This is the open question in NOTES.md.
3. **That plate is also a handle on her raft.** bo could nudge the raft by it. Once he had quit, so could cy, who had no plates: `nudge 3 w hard` moved ann's plates 4 m in 5 s while she was in the bay. Should a stranger be able to push a raft that a present player has plates in?
4. **Four idle players can shut out everyone else until the thaw.** With ten plates each, a newcomer's `start` gave `? There isn't enough slush.`, and `melt raft 1` was refused. One person can take four names. You have accepted idle players' plates, and names without passwords, so this is only a reminder of what they allow together.
5. **Nobody can score in a season of 120 s or less,** since a rest takes 120 s. `--season` allows 30 and up, as you asked, and gives no warning.
