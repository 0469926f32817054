# Escape Room Puzzle Kits

An HTTP service for an escape room team. Lead designers define reusable puzzle types, builders assemble rooms from them, and hosts follow each game. The service checks a room for dead ends and mismatched codes, works out what opens when, and says which hints fit a team's progress. It also times each game, keeps its result, and shows where teams stall.

## Running it

    stet build
    OWNER_NAME=olga OWNER_PASSWORD='a long password' tmp/main

It listens on 127.0.0.1:8080 and saves its data in data/. HOST, PORT and DATA change those. It also holds that data in memory, whose limit is the machine's unless you set one, as in `STET_MEMORY=1G`. The largest rooms need at least 256M.

In another shell, log in, define a padlock, and build a room where two cards open a chest:

    TOKEN=$(curl -s 127.0.0.1:8080/login --json '{"name":"olga","password":"a long password"}' |
      sed 's/.*"token":"\([^"]*\)".*/\1/')
    api() { curl -s -X "$1" "127.0.0.1:8080$2" -H "Authorization: Bearer $TOKEN" ${3:+--json "$3"}; echo; }

    api PUT /puzzle-types/padlock '{
      "needs": {"digits": {"kind": "card", "many": true}},
      "reveals": {"opens": {"kind": "box"}},
      "answer": {"symbols": "0123456789", "min_length": 3, "max_length": 4, "spelled_by": "digits"}}'

    api POST /rooms '{"name": "study", "pieces": {
      "chest": {"piece": "container", "kind": "box"},
      "red": {"piece": "clue", "kind": "card", "fragment": "47"},
      "blue": {"piece": "clue", "kind": "card", "fragment": "1", "inside": "chest"},
      "dial": {"piece": "puzzle", "type": "padlock", "answer": "471", "hints": ["Find two cards."],
               "inputs": {"digits": ["red", "blue"]}, "rewards": {"opens": ["chest"]}}}}'

    api PUT /rooms/study/ready

That's refused with a loop, since the blue card is locked in the chest that it opens. Move the card, and start a game:

    api PUT /rooms/study/pieces/blue '{"piece": "clue", "kind": "card", "fragment": "1"}'
    api PUT /rooms/study/ready
    api GET /rooms/study/flow
    GAME=$(api POST /rooms/study/games '{"team": "Owls"}' | sed 's/.*"id":"\([^"]*\)".*/\1/')
    api GET /rooms/study/games/$GAME/hints

Once the team has opened the lock, close the game and see how teams do:

    api PUT /rooms/study/games/$GAME/solved/dial
    api POST /rooms/study/games/$GAME/close
    api GET /rooms/study/stats

### Replacing the owner

To shut out an owner who has left, or somebody who has learned their password, restart the server with a name that no member has:

    OWNER_NAME=pia OWNER_PASSWORD='another long password' tmp/main

Whenever OWNER_NAME names an owner, new or existing, every other owner becomes a guest before any request is served. That binds the tokens that they hold, and the owner can then give them a role like any member. Other members keep their roles, and an existing owner keeps their password.

If OWNER_NAME names a member who isn't an owner (even a former one), or the new owner can't be added, as with too short a password, the server says why, serves nothing and exits with 2. Nobody's role changes. Start it with a new name, or with OWNER_NAME unset or empty to keep the owner that it has.

### When space runs out

A write gets 507 `no_space` once stored data takes this much of the memory limit:

| From | What's refused |
|-|-|
| 46% | Saving a puzzle type |
| 52% | Saving a room or a piece |
| 57% | Starting a game |
| 61% | Closing a game, which then stays in play |
| 65% | Recording a solve or giving a hint, since those make a game larger |

So a type is refused whenever a room is, and games go on after both. The rest is kept so that staff can still log in and delete drafts. A builder frees space by deleting rooms or results, a lead by deleting types, and a host by deleting games. Or restart with a higher `STET_MEMORY`.

The measure includes about 20 MB of the server's own, and wavers by a few MB, so near a limit one write may be refused and the next saved. **Idempotency keys can count toward these limits** too, since each is kept for a day with its reply. In the largest room, that's about 65 KB for each solve.

## How a room works

A room is made of named **pieces**. Any piece can be `inside` a container and have a `description`.

- A **container** is a box, a drawer or a second chamber. A **clue** is anything that players find, and may carry a `fragment` of an answer. Both have a `kind`, which is a word of your choosing.
- A **puzzle** has a `type`, and fills that type's `needs` with `inputs` and its `reveals` with `rewards`. A slot takes one piece of its kind, or one or more if it's `many`. A puzzle's `hints` go from gentle to direct.
- A piece **waits for** the container that it's in, a puzzle waits for its inputs, and a reward waits for every puzzle that reveals it. So a container that's no puzzle's reward is unlocked, and one that's the reward of two has two locks.
- If a type has an `answer`, then the fragments of the clues in its `spelled_by` slot, in the order listed, have to spell the puzzle's answer. With a `cipher` in that shape, such as `{"...": "S", "---": "O"}`, fragments are marks with spaces between them, and are decoded first.
- A **symbol** is what a person sees as one character, such as `7`, `⬆️` or `🇫🇷` (a Unicode extended grapheme cluster). That goes for a type's `symbols`, an answer and what a mark stands for. A part of a symbol isn't that symbol.

Earlier releases counted code points, so `⬆️` was two symbols. All that they saved still opens. A room that's already ready stays ready and playable even if today's count faults it. Its check then reports the problem, and once it's a draft it needs mending like any other.

## Clocks, results and statistics

- A game has a `time_limit` of 1 to 86,400 seconds, or 3,600 by default, and shows `elapsed`, `remaining` and `paused`. Its **clock** reads whole seconds, and runs while the server is down. It stops when the game is finished, but after a take-back it reads as though it hadn't. Hosts can record puzzles and give hints while it's paused or out of time.
- While the server stays up, a clock counts the seconds that really pass, whatever is done to the machine's. **Across a restart** only the machine's clock can tell, so it gives the time from the game's start, or its last solve, pause or resume, to the server's start. A running game gains or loses any step that was made in between, but never reads less than it did at that solve, pause or resume. So put the machine's clock right before you start the server.
- **If the machine sleeps,** clocks stand still until it wakes, as they do in a pause. But a restart before a game's next solve or pause counts the sleep after all. A virtual machine that's suspended may count it either way.
- A solve keeps the clock's **reading**. A host who noticed it late adds `?ago=N`, as in `PUT /rooms/study/games/$GAME/solved/dial?ago=30`, and it keeps the reading less N. N is 0 to 86,400 whole seconds of the game's clock, so pauses don't count. If that's before the game's start or a solve that the puzzle waits for, it gets 409 `too_early`. The message says which, and gives the most that `ago` can be. Of several solves, it names the one with the greatest reading, or on a tie the last recorded. Recording a solved puzzle again changes nothing, so to correct a reading, take the puzzle back first.
- A finished game's `elapsed` is the greatest of its solves' readings. An unfinished game's isn't affected by `ago`.
- A puzzle's **seconds** run from the latest solve that it waits for, however indirectly, or from 0. They run to its own solve, or else to `elapsed`. They're null if it's neither solved nor available.
- Closing a game keeps a **result**, with the game's `id`, `team`, `started`, `time_limit` and `elapsed`, and the room's `edition`. Its `outcome` is `escaped` if it was finished with time remaining, `overtime` if with none, and otherwise `unfinished`. Its `puzzles` say whether each was `solved`, and give its `seconds` and `hints`. A room keeps its newest 2,000 until it's deleted. With 200 puzzles, those take about 60 MB of memory.
- A room's **edition** is 0 until it's first marked ready. It goes up then, and whenever it's marked ready after a piece was saved or removed.
- **Statistics** cover one edition's results. They count its `games` and how many `escaped`. For each puzzle they count the teams that `reached` and `solved` it and the `hints` given. Its `usual` is the median `seconds` of those who solved it, or the lower of two middle ones.
- **Offers** of hints come most overdue first, by `seconds` minus `usual`, where null counts as 0. Ties keep the room's order.

A room that an earlier release left ready is edition 1, and a draft is 0. A game that it started has no clock, so its times are null, its offers keep the room's order, and pausing, resuming or closing it, or recording a solve with `ago`, gets 409 `untimed`. No earlier release can open what this one saves, so back up data/ first if you may go back.

## Routes

Each role may also do all that's above it. A new member is a guest, who can see nothing.

| Role | Route | What it does |
|-|-|-|
| anyone | `POST /join`, `/login` | Takes a `name` and `password`, and returns an `id` and a bearer `token` |
| | `GET /healthz` | Says that the server is up |
| guest | `POST /logout` | Ends the session |
| host | `GET /puzzle-types`, `/puzzle-types/:name` | Lists or shows types |
| | `GET /rooms`, `/rooms/:room` | Lists or shows rooms |
| | `GET /rooms/:room/check` | Lists the `problems` that keep it from being ready |
| | `GET /rooms/:room/flow` | Its `stages`, `most_at_once`, `longest_chain`, `final_puzzles` and `unused_clues` |
| | `POST`, `GET /rooms/:room/games` | Starts a game for a `team`, with any `time_limit`, or lists games |
| | `GET`, `DELETE /rooms/:room/games/:id` | Shows a game's progress and clock, or ends it and keeps nothing |
| | `PUT`, `DELETE /rooms/:room/games/:id/paused` | Pauses its clock, or resumes it |
| | `PUT`, `DELETE /rooms/:room/games/:id/solved/:puzzle` | Records a puzzle as solved, now or `?ago=N` seconds ago, or takes that back |
| | `GET /rooms/:room/games/:id/hints` | For each available puzzle, the hints `given`, the `next` one, its `seconds` and its `usual` |
| | `POST /rooms/:room/games/:id/hints/:puzzle` | Gives the next hint |
| | `POST /rooms/:room/games/:id/close` | Ends a game, and keeps its result |
| | `GET /rooms/:room/results` | Lists results, last closed first |
| | `GET /rooms/:room/stats` | Statistics for the current edition, or for `?edition=N` |
| builder | `POST /rooms`, `DELETE /rooms/:room` | Creates a draft from a `name` and any `pieces`, or deletes one and its results |
| | `PUT`, `DELETE /rooms/:room/pieces/:name` | Adds, replaces or removes a draft's piece |
| | `PUT`, `DELETE /rooms/:room/ready` | Marks it ready, or makes it a draft again |
| | `DELETE /rooms/:room/results/:id` | Deletes a result |
| lead | `PUT`, `DELETE /puzzle-types/:name` | Defines, replaces or deletes a type |
| owner | `GET /members`, `PUT /members/:id/role` | Lists members, or sets a `role` to `guest`, `host`, `builder` or `lead` |

A list has `items` and `next`, and takes `?limit=` and `?from=NEXT`. An error has an `error` code and a `message`. A write that's repeated with the same `idempotency-key` header is done once.

A body can have 1 MiB, or 8 MiB for `POST /rooms`. If a room's JSON is larger than that, add the rest a piece at a time.

Each problem has a `message`, usually a `piece`, and a `problem`, which is one of `no_puzzles`, `missing_piece`, `not_a_container`, `circular_lock` (with its `loop`), `unreachable`, `unknown_type`, `unknown_slot`, `empty_slot`, `overfull_slot`, `wrong_kind`, `wrong_shape`, `unreadable_clue` and `mismatched_code`.

## What's proved, and what's tested

A room is **sound** if it has a puzzle, every piece that it names exists, it has no loop, and some order of play solves every puzzle. Each puzzle's slots also have to be filled as its type asks, each answer has to have its type's length and symbols, and each lock's fragments, decoded by any cipher, have to spell its answer exactly.

**Proved of the code that checks rooms and plays games,** for every room and every team's progress:

- A room's check finds no problems, and a draft is marked ready, if and only if it's sound.
- A circular lock is reported if the room has a loop, and each one comes with a real loop. That separate loops are each reported is only tested.
- The puzzles that are called unreachable are just those that no order of play gets to.
- A team is offered just the unsolved puzzles whose place and inputs it can get to with what it has solved. So no unsolved puzzle stands in the way of one, and in a ready room there's always one until all are solved.
- No puzzle is listed twice among a game's offers, or among its `available` puzzles.
- An offer has the hints that the team has had for that puzzle, and the next one. Giving a hint gives that next one, and works whenever the puzzle is on offer and has one left.
- A puzzle can be newly recorded as solved if and only if it's on offer. With `ago`, the game also needs a clock, and the reading can't be before the game's start or a solve that the puzzle waits for.
- A solved puzzle can be taken back if and only if the team could have solved the others without it. Recording one or taking it back changes only the game's solved puzzles and its clock. That a take-back leaves the clock running as it was is only tested.
- A new solve's reading is the clock's less any `ago`. Recording it changes no other reading, nor the time played, nor whether the clock is paused. A solve that's refused or repeated leaves the game as it was.
- Once a game counts as finished, its clock reads the greatest of its solves' readings. Whether it's finished is only tested.
- From a game's start, a solve or a resume until the server stops, a running clock goes on by the server's uptime. Given when the server started and its uptime, the machine's clock changes no reading, even in a game from before a restart.
- A paused clock keeps the time that it had, and a resumed one goes on from there. Pausing or resuming again changes nothing.
- In an offer or a new result, no puzzle's `seconds` are negative or more than `elapsed`, whatever the machine's clock says. The exact `seconds` that they show are only tested.
- The results that statistics are worked out from are just those kept for that room and edition. The counting, and which edition a request means, are only tested.

**Proved for every route,** including any that's added later:

- A room is sound by the stored types when it's marked ready, and stays sound while it's ready.
- A type is only saved if each of its cipher's marks stands for one whole symbol of its own.
- A ready room keeps its pieces, its types keep all but their descriptions, and a room that has games is ready.
- A game starts with nothing solved and no hints. After that, a hint or a solved puzzle is only recorded for a puzzle that's on offer in that game's own room, and a puzzle's hints are recorded one at a time.
- A game never lists a solved puzzle twice, nor one without the puzzles that it waits for.
- A solve keeps its reading until it's taken back, and that's never before the reading of a puzzle that it waits for.
- The time played up to a game's latest solve or pause is never lost, and none is added while it's paused.
- A result is only added by a write that ends its game, under that game's room and edition. It's never edited, and a deleted room leaves none.
- Until a room is deleted, its edition never goes down, and it's never ready with two sets of pieces under one edition.

**Where the proofs stop:**

- That a route does what was asked is only tested. That covers reading the request, handing the proved code the right room, types, time and `ago`, and saving and showing its answer. So the `elapsed` in a reply or a result is only tested, as is a result's `outcome`.
- The rules for every route only say what can't be saved. That a route leaves other drafts, pieces, games, solved puzzles and results alone is only tested.
- The code that closes a game is proved to end it, add one result and drop only a full room's oldest. That a request saves all of that or none rests on the store, and is tested.
- Some proofs assume that this release saved all of the data: that only ready rooms have games, that no game repeats or skips a solved puzzle, and those about readings and `seconds`. A room that an earlier release marked ready may have an answer of the wrong shape.
- Splitting text into symbols is only tested. So is a problem's wording, and which fault it has, apart from loops and unreachable puzzles.
- The proofs cover calls that return, so they don't rule out a panic or a slow request. They take the word of Stet's libraries, such as the store.

**Checked on every write,** which is refused otherwise: each kind of data is changed only by its role, the quotas hold, and no game has two results. Those aren't proved. The rules about ready rooms, ciphers and kept results are checked as well as proved.

**Checked by the compiler:** apart from `/healthz`, only the routes for accounts can take a caller who's anonymous or merely signed in, and they can't read the tables outside a write. Which role each route asks for, and that no reply to an outsider shows a room, are only tested.

**Only tested:**

- Against slow models, on generated rooms and drafts: all of a room's flow, and that each group of pieces which wait for each other has one loop reported. On generated games: a clock's `remaining`, what it reads after a restart if the machine's clock has moved, the order of offers, and what `too_early` says.
- On a simulated server: that valid requests are accepted, who may use each route, who's an owner after a restart, when the server refuses to start, which writes need space, the times that a game shows while the machine's clock is moved, its `within_reach`, what a result says of its game, when an edition goes up, `usual`, requests that race, and crashes and disk faults.
- On two simulated servers, one with a room and one without: that a guest or a stranger gets the same replies from both.
- On the built server, by test/run.py: the largest rooms and bodies, the most results, a server that's full of rooms, that saved data outlasts a kill, and that an earlier release's data opens.
- On the built server with 256M, by test/space.py and test/many_games.py: the order in which writes are refused as memory fills, and that staff can then still log in and delete rooms.

NOTES.md has the rules that must always hold, and the smaller rules and limits.
