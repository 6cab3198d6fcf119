# Notes

## Rules that must always hold
1. No ice is ever lost or made. What a knock chips off becomes rim or slush.
2. A raft is exactly a group of plates joined by unbroken bonds.
3. A seal boards only a raft with enough room and flotation for it, beside the seals already there, and no raft is ever left overloaded.
4. A gentle contact freezes and a hard knock chips, never the other way round.
5. The swell cracks only rafts that are too stiff, and never a bond that wasn't first shown as strained.
6. The map shows every raft, every strained bond and every seal, and the labels that I can read in its picture are exactly the plates in the bay, once each.
7. While I'm in the bay, nobody else can melt my plates. The thaw is nobody's move.
8. A rested seal's shares add up to exactly its points, and go only to its raft's owners. More plates in that raft never earn less, and nothing else changes a score before the thaw.
9. A season's winners are exactly those with the most points, if anyone scored, and a result never changes afterward.
10. The thaw comes only when the season's time is up. It loses no ice, and no plate, bond, seal or point reaches the next season.
11. `melt raft` changes no plate or bond outside the raft that I named, and its reply names exactly the plates that melted. If it's refused, nothing has changed.
12. A dead connection doesn't keep my name from me. Once my machine has taken none of what's waiting for it for a minute, however little that is, the server hangs up within another 15 s, with no goodbye. I'm never dropped just for watching, or pushed out by a newcomer.
13. While I'm in the bay, I hear exactly once of each freeze, knock, groan and crack in a raft that I had a plate in, and of no others. The rafts count as they were after that second's freezing and before its cracks.

## Other rules
- The bay is 36 m by 22 m, and has ice for 40 fresh plates. A player may have 12 plates.
- A new plate needs a meter of open water from other plates, and takes the lowest free number.
- The bay runs even when it's empty. A season is counted in the bay's seconds, so it runs long if the server falls behind.
- The current is a slow clockwise gyre.
- A raft moves as one piece and doesn't turn. The shore stops it without harm.
- Nudges don't add up, and a larger raft moves more slowly.
- A player can nudge any raft by a plate of their own, and cut any bond of such a plate. Anyone may nudge, cut or melt the plates of a player who has left.
- A refusal of `melt raft` names the plate that was typed, if the player may not handle that one, and otherwise the raft's lowest plate that they may not.
- A rest ends after that second's freezing and cracking, so the seal's points go to the raft that its plate is in by then.
- A large score has a comma, as in `1,200 points`, both in `who` and in a result.
- Where players are listed by name, digits come before letters, and p10 comes before p2.
- Plates of one raft freeze together across a gap of up to 0.7 m.
- Two rafts that knock can't freeze together for 5 s, by any of their plates. A bond can't freeze again for 20 s after a crack, and 60 s after a cut.
- A swell is announced 30 s ahead and runs for 20 s. A raft that's as wide as it's long cracks from north to south. Strain eases once a raft is supple or the sea is calm.
- A seal takes the raft with the least spare room that will do, and swims away after four minutes without one. No seal arrives while one of its kind is looking.
- If a raft can't carry its seals any more, those that came to the bay first keep their places. The others slide off, and their rests start over. So does a seal whose own plate is melted.
- On the map, a plate's label or a `!!` that would overlap another moves to the nearest free place. So does a label that would touch another label on its row. A `!!` may touch either, and a `+` may be covered.
- News of seals and the swell goes to everyone. The only news of melting is of the seals that slide off, once each.
- Names are 1 to 16 letters or digits, and case doesn't matter in them or in commands.
- The server holds 200 connections. It hangs up on a bad name, a minute's silence before a whole name, ten minutes' silence partway through a command, a line over 256 bytes, or 64 KB of news that it couldn't send.
