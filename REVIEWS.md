# Reviews

## 2027-01-07, at 77a84b7

One minor bug was found, which takes extreme input. No answer was wrong, and no data was lost.

### Bug: puzzle types can use up the memory that's kept for playing and deleting rooms

- **Input.** Start with `STET_MEMORY=256M`. Save the type `vault` and copies of `largest_room()`, both from test/run.py, until one gets 507 `no_space` (18 fit). Mark one ready, and start a game in it. Then save new puzzle types until one is refused. Each has one symbol, `é` followed by 498 of U+0301, and a cipher of 256 marks of 32 bytes that stand for it.
- **Right answer.** The game can still be played, and a draft deleted. All of this is within the limits, and NOTES.md says that the other half of memory "is kept so that staff can still log in, play rooms and delete them".
- **What it did.** It saved 237 types, and then gave 503. After that the game's `GET …/hints` got 503, and both `PUT …/solved/:puzzle` and deleting one of the drafts got 507 `memory`. It was the same after a restart. Logging in and playing a small room still worked. With a 25-byte emoji as the symbol, 990 types did no harm.
- **Open games do it too,** more mildly. With about 1,180 finished games of 200 puzzles in place of the types, and eight hosts at once, a solve got 500 for lack of memory. Later requests worked.

### For the owner to decide

README.md or NOTES.md allows each of these. Each was seen, and could hurt a user.

1. **A late solve that's refused can cost a team its escape.** If `a` is recorded late with no `ago`, then `b`, which waits for it, gets 409 `too_early` for its true time. Sending `a` again with `ago` gets 200 and changes nothing. Unless the host takes `a` back, the game can close as `overtime`, and a result can't be corrected. Should the refusal name the solve that's in the way?
2. **Replacing the owner can fail while the server starts as usual.** If a stranger has joined as `pia`, then a restart with `OWNER_NAME=pia` leaves the old owner in charge, with only a warning in the log. Should it refuse to start?
3. **A replaced owner can keep a way in.** A second account that they made a `lead` still reads and changes rooms, until the new owner notices it in `GET /members`.
4. **Saving a piece just as it was starts a new edition.** The offers then have no `usual`, and the statistics start again. Mending a typo in a hint would do the same.
5. **Of two edits to one piece, the later wins,** and both builders get 200.
6. **While memory is half full, no game can be closed,** and an unfinished one's clock runs on. The host is told "there's no space for more pieces, so delete a room first", which a host can't do, and which deletes that room's results.
7. **A room that an earlier release left ready takes new games** although its check reports `wrong_shape`.

### What was tried, on the built server

- 60 random rooms and 300 games, against a separate model, with kills and restarts: `most_at_once`, the longest chain, late solves, take-backs, hints, the order of offers, results, their pages and statistics. All agreed.
- Odd input: 19 ways to write `ago`, made-up cursors, repeated and unknown JSON fields, flags split between clues, and unusual spaces in a cipher's marks. A misspelled `?Ago=2`, or `ago` in the body, is ignored, so the solve is recorded as of now.
- A guest, a demoted host's repeat, look-alike names, a key reused with another `ago`, and 16 requests at once to give a hint, record solves or close a game.
- At 256M: the largest room, a room with 200 of the largest types, two rooms of 2,000 results, and restarts and steady writes with half of memory full.

Changes to the machine's clock and disk faults weren't tried.

## 2027-01-08, at 90a129a

This looked where the review above didn't. The code is the same, so that review's bug and questions still stand. One minor bug was found, which takes a change to the machine's clock.

### Bug: after the machine's clock is set back a little, a game's clock doesn't run on from the next solve

- **Input.** On the simulated server, start a game with a limit of 600 in TICKET.md's `study`. At 100 real seconds, record `a`, and then set the machine's clock back 30 seconds with `move_clock(-30s)`. Record `side` at 101, look at the game at 121 and 141, record `b` at 615, and close it.
- **Right answer.** `elapsed` is 120, then 140, and the result is `overtime` at 614. NOTES.md says that a clock which was set back "runs on from the next solve or resume". Those are the answers that it gives when the step is an hour.
- **What it did.** `elapsed` was 100, then 111, and the result was `escaped` at 585. The clock stood still for 29 seconds after the solve.

### For the owner to decide

README.md or NOTES.md allows each of these. Each was seen, and could hurt a user. The first two were on the simulated server.

1. **Setting the machine's clock back can turn a loss into a record.** A game's last solve was at 100, and it read 500 when the machine's clock went back an hour. It then read 100, and stayed there. The team finished at 900, with a limit of 600, and was kept as `escaped` in 100. Nothing in the result says that the clock had changed.
2. **A step forward stays in a game after the machine's clock is put right,** if a solve was recorded meanwhile. The machine was an hour fast for ten seconds, and a team that finished at 130 was kept as `overtime` at 3,720.
3. **Idempotency keys count as stored data, and can stop games from closing.** At 256M, with `largest_room()` and one small room, a host sent a new key with each write. The seventh game, after 1,400 solves, got 507 `no_space` at its close, and was told to delete a room. Without keys, all of 12 such games closed.
4. **Correcting one reading can cost others.** To take `a` back, a host first has to take back each solve that waits for it. No reply lists an open game's readings, so the host has to remember those, or they're recorded again as of now.
5. **Two hosts who both give a hint use up two,** as does one who sends it twice with no key. The team gets the more direct hint early, and a hint can't be taken back.

### What was tried

On the built server, unless it says otherwise. Nothing else went wrong.

- 12,500 random edits to 250 drafts and their types, with 47 kills, against a separate model. After each, it compared every problem and loop, the stages, `final_puzzles`, `unused_clues`, the order of pieces, readiness and the edition. The symbols included joined emoji, Hangul, Devanagari, quotes and a space.
- Races, 300 times each: making a room a draft, marking it ready, starting a game and changing its type; and a take-back, a solve, a hint and a close.
- The data folder: opened twice, reached through a link, copied and replaced while in use, and with writes failing at a limit on file size. No write that had been acknowledged was lost by the server.
- Each of the store's files cut short, altered or removed. A journal cut in half is refused after a clean stop. After a kill it opens with what's left (19 of 50 results), and only the log says so.
- Data from the builds at a56dbaa and cd5b535, filled until they refused more at 256M, opened at the same limit.
- The largest room built a piece at a time, memory filled and emptied five times, and 1,000 types, rooms and games listed in pages.
- Malformed JSON and paths, rooms whose names begin alike, a deleted room's name used again, another room's cursor, an owner demoting themselves, and README.md's example as written.
- On the simulated server, a restart 100 years ahead and then back, with one game paused and one running.

Failures of the disk itself, such as a power cut, weren't tried.
