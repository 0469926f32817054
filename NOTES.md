# Notes

## Open questions about the spec
None.

## Rules that must always hold
1. A room is ready only if players can reach every puzzle in it.
2. A circular lock is reported with its loop.
3. In a ready room, each lock's clue fragments spell its answer exactly.
4. In a ready room, each puzzle has the inputs and rewards that its type asks for. A room is marked ready only if each answer, counted as a person sees it, has its type's length and only its type's symbols.
5. A team is never offered a hint for a puzzle whose inputs it can't have yet.
6. A ready room doesn't change, nor do its puzzle types, and it stays ready while a team is playing it.
7. Only staff see a room's secrets. Only lead designers change puzzle types, and hosts can't change rooms.
8. A room with no problems can be marked ready, and a team is offered every puzzle that it can work on.
9. A puzzle's hints are given in order, and none is skipped or repeated.
10. A restart never takes away the last owner, and never makes an existing member an owner.
11. If OWNER_NAME gives a name, requests are served only while that member is the sole owner.
12. A game's solved puzzles are always ones that a team could have solved, each listed once.
13. No puzzle is offered twice in one reply.
14. Closing a game either keeps exactly one result and ends the game, or changes nothing.
15. A kept result never changes, whatever is done to the room's pieces.
16. Paused time never counts.
17. No puzzle's `seconds` are negative or more than `elapsed`, even if the machine's clock is set back.
18. Statistics never mix editions or rooms.
19. Recording one puzzle late never changes another solve's reading.
20. A request that's refused changes nothing.
21. While the server stays up, changing the machine's clock changes no game's time.
22. No number of types, rooms, games or results stops staff from logging in and deleting a draft.

## Other rules
- A server holds one business, whose staff all see every room.
- Anyone may join, as a guest, at 600 an hour from each address. A name can look like a colleague's, as with a Cyrillic letter, so give a role by the id that its holder tells you.
- Hosts may read a whole room, with its answers and all of its hints. Rule 5 is about what's offered for a game.
- Of two edits to the same piece or type, the later wins, with no warning.
- A dead end is a puzzle that players can never reach, and it keeps a room from being ready. A puzzle that leads nowhere, or a clue that nothing needs, is listed but allowed.
- Nothing is used up, so one key may open several locks.
- A draft may name pieces and types that don't exist yet. Its check reports them, and its flow covers only what can be reached.
- Any loop keeps a room from being ready, even one that no puzzle needs. Where loops share pieces, one is reported, and mending it may show the next. A piece that's missing is reported as that, and is on no loop.
- A puzzle can't list one piece twice among its inputs, or twice among its rewards.
- Answers and symbols are compared exactly, with no change of case, spacing or Unicode form.
- The message about an answer's wrong length gives the length that's needed and the one that it has. One about a mismatched code quotes up to 51,200 bytes of what the clues spell, and then `…`.
- Fragments are decoded by the type's cipher before they're compared with the answer. Only those in the `spelled_by` slot count, and one in another slot is ignored.
- A riddle's clue carries its solution as its fragment, since every answer has to be spelled.
- In each stage of a flow, players solve every puzzle that's available. The first stage is what they find as they come in.
- `most_at_once` is over every order of play, so it can be more than any one stage has.
- While a ready room uses a type, only the type's description can change. A type that only drafts use can be changed or deleted.
- A type that an earlier release saved may have a mark that stands for part of a symbol. It still decodes that way, but saving it again gets 400 until it's mended, even if only its description is new.
- If an earlier release left a room ready that now has a problem, marking it ready again gets 409 `has_problems`, and it stays ready.
- A ready room has to be made a draft before it's deleted.
- Saving a piece leads to a new edition even if the piece is as it was. A save that's refused doesn't, nor does a change to a puzzle type.
- The list of a room's games has just `id`, `team` and `started`. Every reply that shows one game has its clock.
- A game lasts until a host closes or deletes it, even once it's finished or out of time. Any host may act on any game.
- A clock keeps parts of a second across pauses, and only its reading is rounded down.
- A finished game can be paused and resumed, and a take-back doesn't count that pause. A paused game can be closed.
- A game's `started` is what the machine's clock said then, even if that was wrong.
- A game that's finished just as `elapsed` reaches `time_limit` is `overtime`.
- A room's 2,000 results are counted over all of its editions. Closing one more game drops the one that was closed first.
- A draft's current edition is the one that it last had. `?edition=0` has no results, and a negative one gets 400.
- The offers of a game with no clock still have `usual`.
- A code that's guessed early can't be recorded. A host has to wait until the team can have the puzzle's inputs.
- An empty `?ago=` gets 400.
- In a game with no clock, a valid `ago` gets 409 `untimed` whatever the puzzle is, even one that's already solved.
- A game's `solved` list is in the order that the puzzles were recorded, whatever their readings are.
- A solved puzzle can't be taken back while another solved puzzle waits for it. Hints that were given stay given.
- Only OWNER_NAME and OWNER_PASSWORD make an owner, and each name works once. Accounts can't be deleted, so the owner makes a leaver a guest.
- If the server can't save a new owner, or that a former one is a guest, it doesn't start.
- A name, apart from a member's or a team's, is 1 to 64 lower-case letters, digits, `-` or `_`. A description, a hint or a set of symbols has up to 1,000 bytes, an answer or a fragment 400, a team's name 200 and a cipher's mark 32.
- There can be 1,000 types and 1,000 rooms. A room can have 1,000 games and 1,000 pieces, of which 200 can be puzzles.
- With no space, replacing a type or a piece is refused even if it would get smaller. Recording a solved puzzle again still gets 200.
- If stored data took half of memory when a write was saved, and its reply was over 2,000 bytes, a repeat with its idempotency key gets 409 `already_done`.
- Types and new rooms are saved one at a time, and one that has waited 20 seconds for its turn gets 503.
- A type has up to 16 slots on each side, 256 marks in its cipher and 100 symbols in an answer. A puzzle has up to 64 inputs, 64 rewards and 10 hints.
