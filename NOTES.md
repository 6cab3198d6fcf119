# Notes

## Open questions
- Should the bay outlive the server? The spec doesn't say, so nothing is saved, and a restart gives open water.
- Should names have passwords? The spec has no accounts, so whoever gives a name that isn't in use is that player.

## Rules that must always hold
1. No ice is ever lost or made. What a knock chips off becomes rim or slush.
2. A raft is exactly a group of plates joined by unbroken bonds.
3. A seal boards only a raft with enough room and flotation for it, beside the seals already there, and no raft is ever left overloaded.
4. A gentle contact freezes and a hard knock chips, never the other way round.
5. The swell cracks only rafts that are too stiff, and never a bond that wasn't first shown as strained.
6. The map shows every raft, every strained bond and every seal.
7. While I'm in the bay, nobody else can melt my plates.
