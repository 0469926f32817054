# Reviews

## 2027-01-07, at 77a84b7

One minor bug was found, which takes extreme input. No answer was wrong, and no data was lost.

### Bug: puzzle types can use up the memory that's kept for playing and deleting rooms

- **Input.** Start with `STET_MEMORY=256M`. Save the type `vault` and copies of `largest_room()`, both from test/run.py, until one gets 507 `no_space` (18 fit). Mark one ready, and start a game in it. Then save new puzzle types until one is refused. Each has one symbol, `é` followed by 498 of U+0301, and a cipher of 256 marks of 32 bytes that stand for it.
- **Right answer.** The game can still be played, and a draft deleted. All of this is within the limits, and NOTES.md says that the other half of memory "is kept so that staff can still log in, play rooms and delete them".
- **What it did.** It saved 237 types, and then gave 503. After that the game's `GET …/hints` got 503, and both `PUT …/solved/:puzzle` and deleting one of the drafts got 507 `memory`. It was the same after a restart. Logging in and playing a small room still worked. With a 25-byte emoji as the symbol, 990 types did no harm.
- **Open games do it too,** more mildly. With about 1,180 finished games of 200 puzzles in place of the types, and eight hosts at once, a solve got 500 for lack of memory. Later requests worked.

### For the owner to decide

README.md or NOTES.md allows each of these. Each was seen, and could hurt a user.

1. **A late solve that's refused can cost a team its escape.** If `a` is recorded late with no `ago`, then `b`, which waits for it, gets 409 `too_early` for its true time. Sending `a` again with `ago` gets 200 and changes nothing. Unless the host takes `a` back, the game can close as `overtime`, and a result can't be corrected. Should the refusal name the solve that's in the way?
2. **Replacing the owner can fail while the server starts as usual.** If a stranger has joined as `pia`, then a restart with `OWNER_NAME=pia` leaves the old owner in charge, with only a warning in the log. Should it refuse to start?
3. **A replaced owner can keep a way in.** A second account that they made a `lead` still reads and changes rooms, until the new owner notices it in `GET /members`.
4. **Saving a piece just as it was starts a new edition.** The offers then have no `usual`, and the statistics start again. Mending a typo in a hint would do the same.
5. **Of two edits to one piece, the later wins,** and both builders get 200.
6. **While memory is half full, no game can be closed,** and an unfinished one's clock runs on. The host is told "there's no space for more pieces, so delete a room first", which a host can't do, and which deletes that room's results.
7. **A room that an earlier release left ready takes new games** although its check reports `wrong_shape`.

### What was tried, on the built server

- 60 random rooms and 300 games, against a separate model, with kills and restarts: `most_at_once`, the longest chain, late solves, take-backs, hints, the order of offers, results, their pages and statistics. All agreed.
- Odd input: 19 ways to write `ago`, made-up cursors, repeated and unknown JSON fields, flags split between clues, and unusual spaces in a cipher's marks. A misspelled `?Ago=2`, or `ago` in the body, is ignored, so the solve is recorded as of now.
- A guest, a demoted host's repeat, look-alike names, a key reused with another `ago`, and 16 requests at once to give a hint, record solves or close a game.
- At 256M: the largest room, a room with 200 of the largest types, two rooms of 2,000 results, and restarts and steady writes with half of memory full.

Changes to the machine's clock and disk faults weren't tried.
