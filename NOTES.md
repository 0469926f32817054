# Notes

## Open questions about the spec
None.

## Rules that must always hold
1. A room can be marked ready if and only if it has no problems. So players can reach every puzzle in it, each puzzle has the inputs, rewards and shape of answer that its type asks for, and each lock's clue fragments spell its answer exactly.
2. A circular lock is reported with its loop.
3. A ready room doesn't change, nor do its puzzle types, apart from their descriptions. It stays ready while a team is playing it.
4. A team is offered just the puzzles that it can work on, each once, so never a hint for one whose inputs it can't have yet.
5. A puzzle's hints are given in order, and none is skipped or repeated.
6. A game's solved puzzles are always ones that a team could have solved, each listed once.
7. Paused time never counts, and while the server stays up, changing the machine's clock changes no game's time.
8. No puzzle's `seconds` are negative or more than `elapsed`, even if the machine's clock is set back.
9. Recording one puzzle late never changes another solve's reading.
10. Closing a game either keeps exactly one result and ends the game, or changes nothing. A kept result never changes.
11. Statistics never mix editions or rooms.
12. Only staff see a room's secrets. Only lead designers change puzzle types, and hosts can't change rooms.
13. If OWNER_NAME gives a name, requests are served only while that member is the sole owner. A restart never takes away the last owner, nor makes an existing member one.
14. A request that's refused changes nothing.
15. No number of types, rooms, games or results stops staff from logging in and deleting a draft.

## Other rules

### Members
- A server holds one business, whose staff all see every room, with its answers and all of its hints.
- Anyone may join, at 600 an hour from each address. A name can look like a colleague's, as with a Cyrillic letter, so give a role by the id that its holder tells you.
- Only OWNER_NAME and OWNER_PASSWORD make an owner. An existing owner keeps their password.
- If the server can't save that a former owner is a guest, it doesn't start.
- Accounts can't be deleted, so the owner makes a leaver a guest.

### Rooms and types
- Of two edits to the same piece or type, the later wins, with no warning.
- A room's pieces are in the order that they were added, and one that's replaced keeps its place.
- A draft may name pieces and types that don't exist, so a type that only drafts use can be changed or deleted. A draft's flow covers only what can be reached.
- A puzzle that leads nowhere, or a clue that nothing needs, isn't a dead end, and is allowed.
- Nothing is used up, so one key may open several locks. But a puzzle can't list one piece twice among its inputs, or twice among its rewards.
- Any loop keeps a room from being ready, even one that no puzzle needs. Where loops share pieces, one is reported, and mending it may show the next. A piece that's missing is on no loop.
- Answers and symbols are compared exactly, with no change of case, spacing or Unicode form. A symbol is a Unicode extended grapheme cluster.
- Every answer has to be spelled, so a riddle's clue carries its solution as its fragment. A fragment outside the `spelled_by` slot is ignored.
- The message about an answer's wrong length gives the length that's needed and the one that it has. One about a mismatched code quotes up to 51,200 bytes of what the clues spell, and then `…`.
- In each stage of a flow, players solve every puzzle that's available. The first stage is what they find as they come in. `most_at_once` is over every order of play, so it can be more than any one stage has.
- Saving a piece leads to a new edition even if the piece is as it was. A change to a puzzle type doesn't.

### Games and results
- A game lasts until a host closes or deletes it, even once it's finished or out of time. Any host may act on any game.
- A code that's guessed early can't be recorded until the team can have the puzzle's inputs.
- A game's `solved` list is in the order that the puzzles were recorded, whatever their readings are.
- A solved puzzle can't be taken back while another solved puzzle waits for it. Hints that were given stay given.
- An empty `?ago=` gets 400. Of several solves in the way, `too_early` names the one with the greatest reading, or on a tie the last recorded.
- A clock keeps parts of a second across pauses, and only its reading is rounded down.
- A finished game can be paused and resumed, and a paused game can be closed.
- After a restart, the machine's clock gives the time from a running game's start, or its last solve or resume, to the server's start. The game gains or loses any step that was made in between, but never reads less than it did then.
- While the machine sleeps, clocks stand still, but a restart before a game's next solve or pause counts the sleep after all. A virtual machine that's suspended may count it either way.
- A room's 2,000 results are counted over all of its editions.
- A draft's current edition is the one that it last had. `?edition=0` has no results, and a negative one gets 400.

### Limits
- A name, apart from a member's or a team's, is 1 to 64 lower-case letters, digits, `-` or `_`. A description, a hint or a set of symbols has up to 1,000 bytes, an answer or a fragment 400, a team's name 200 and a cipher's mark 32.
- There can be 1,000 types and 1,000 rooms. A room can have 1,000 games and 1,000 pieces, of which 200 can be puzzles.
- A type has up to 16 slots on each side, 256 marks in its cipher and 100 symbols in an answer. A puzzle has up to 64 inputs, 64 rewards and 10 hints.
- The measure of space includes about 20 MB of the server's own, and wavers by a few MB, so near a limit one write may be refused and the next saved.
- With no space, replacing a type or a piece is refused even if it would get smaller. Recording a solved puzzle again still gets 200.
- If stored data took half of memory when a write was saved, and its reply was over 2,000 bytes, a repeat with its idempotency key gets 409 `already_done`.
- Types and new rooms are saved one at a time, and one that has waited 20 seconds for its turn gets 503.
