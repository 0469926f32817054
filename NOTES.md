# Notes

## Open questions about the spec
- **What is a dead end?** Here it's a puzzle that players can never reach, and it keeps a room from being ready. A puzzle that leads nowhere, or a clue that nothing needs, may be the finale or a red herring, so it's listed but allowed.
- **Do fragments spell the answer before or after a cipher?** After. They're decoded by the puzzle type's cipher, and must then equal the answer.
- **What if players guess a code early?** A host can't record a puzzle as solved until the team can have its inputs, since one slip would then unlock hints that spoil the room.
- **Are things used up?** No. One key may open several locks.
- **Does one server hold several businesses?** No. It serves one escape room team, whose staff all see every room.

## Rules that must always hold
1. A room is ready only if players can reach every puzzle in it.
2. A circular lock is reported with its loop.
3. In a ready room, each lock's clue fragments spell its answer exactly.
4. In a ready room, each puzzle has the inputs, rewards and shape of answer that its type asks for.
5. A team is never offered a hint for a puzzle whose inputs it can't have yet.
6. A ready room doesn't change, nor do its puzzle types, and it stays ready while a team is playing it.
7. Only staff see a room's secrets. Only lead designers change puzzle types, and hosts can't change rooms.
