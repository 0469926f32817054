# Escape Room Puzzle Kits

This is an HTTP service for an escape room team. Lead designers define reusable **puzzle types**, such as a padlock. Builders assemble a room from **pieces**, which are containers, clues and puzzles of those types. The service checks the room for dead ends and mismatched codes before it's marked ready, and works out what opens when. As a team plays, it tells their host which hints fit, times the game and keeps its result, so that you can see where teams stall.

## Build a room and play it

Build the server, and start it with its first owner:

    stet build
    OWNER_NAME=olga OWNER_PASSWORD='a long password' tmp/main

In another shell, log in, define a padlock, and build a room where two cards open a chest:

    TOKEN=$(curl -s 127.0.0.1:8080/login --json '{"name":"olga","password":"a long password"}' |
      sed 's/.*"token":"\([^"]*\)".*/\1/')
    api() { curl -s -X "$1" "127.0.0.1:8080$2" -H "Authorization: Bearer $TOKEN" ${3:+--json "$3"}; echo; }

    api PUT /puzzle-types/padlock '{
      "needs": {"digits": {"kind": "card", "many": true}},
      "reveals": {"opens": {"kind": "box"}},
      "answer": {"symbols": "0123456789", "min_length": 3, "max_length": 4, "spelled_by": "digits"}}'

    api POST /rooms '{"name": "study", "pieces": {
      "chest": {"piece": "container", "kind": "box"},
      "red": {"piece": "clue", "kind": "card", "fragment": "47"},
      "blue": {"piece": "clue", "kind": "card", "fragment": "1", "inside": "chest"},
      "dial": {"piece": "puzzle", "type": "padlock", "answer": "471", "hints": ["Find two cards."],
               "inputs": {"digits": ["red", "blue"]}, "rewards": {"opens": ["chest"]}}}}'

    api PUT /rooms/study/ready

That's refused with a loop, since the blue card is locked in the chest that it opens. Move the card, start a game, and ask which hints fit:

    api PUT /rooms/study/pieces/blue '{"piece": "clue", "kind": "card", "fragment": "1"}'
    api PUT /rooms/study/ready
    api GET /rooms/study/flow
    GAME=$(api POST /rooms/study/games '{"team": "Owls"}' | sed 's/.*"id":"\([^"]*\)".*/\1/')
    api GET /rooms/study/games/$GAME/hints

Say that the team opens the lock, and you notice two seconds later. Record that, close the game, and see how teams do:

    sleep 5
    api PUT "/rooms/study/games/$GAME/solved/dial?ago=2"
    api POST /rooms/study/games/$GAME/close
    api GET /rooms/study/stats

## What's proved, and what's only tested

The promises in SPEC.md are proved, for every room and every team's progress:

- **A room is marked ready only if every puzzle can be reached,** and no route can change its pieces while it's ready. A draft with no problems is always accepted.
- **A circular lock is reported with its loop.** If a room has any loop, one is reported, and each that's reported is real. That separate loops are all reported is only tested.
- **In a ready room, each lock's clue fragments spell its answer exactly,** once they're decoded by any cipher.
- **A hint is never offered for a puzzle whose inputs the team can't have yet.** Each puzzle that the team can work on is offered once, and its hints are given in order.

These are proved too:

- A room is only marked ready if its puzzles have the inputs, rewards and shapes of answer that their types ask for. Splitting text into symbols is only tested.
- A ready room's types keep all but their descriptions, and a room is never ready with two sets of pieces under one edition.
- A game's solved puzzles are always ones that a team could have solved, each listed once.
- Paused time never counts, and while the server stays up, changing the machine's clock changes no game's time.
- A late solve changes no other solve's time, and no puzzle's time is negative or more than the game's.
- A result is only added by a write that ends its game, and is never edited. Statistics use just the results of one room and edition, but the counting is only tested.

**That a route does what it was asked is only tested.** That covers reading the request, handing the proved code the right room and time, leaving other data alone, and showing the answer. A room's flow, the wording of problems, the order of offers, whether a game is finished, and the exact times and outcome in a reply are also only tested. So are the role that each route asks for, replacing the owner and running out of space. Roles and quotas are checked again on every write, but that isn't proved.

The proofs take the word of Stet's libraries, and don't rule out a panic or a slow request. Those about stored rooms and games assume that this release saved them.

`stet prove` checks the proofs, and `stet test --scripts` runs the tests. Those compare the code with slow models, and run a simulated server through races, crashes and disk faults. They also give the built server the largest rooms, a full memory and earlier releases' data.

## Reference

NOTES.md has the rules that must always hold, and the smaller rules and limits.

### Rooms

Each piece has a name, and can be `inside` a container and have a `description`.

- A **container** is a box, a drawer or a second chamber. A **clue** is anything that players find, and may carry a `fragment` of an answer. Both have a `kind`, which is a word of your choosing.
- A **puzzle** has a `type`, and fills that type's `needs` with `inputs` and its `reveals` with `rewards`. A slot takes one piece of its kind, or one or more if it's `many`. A puzzle's `hints` go from gentle to direct.
- A piece **waits for** the container that it's in, a puzzle waits for its inputs, and a reward waits for every puzzle that reveals it. So a container that's no puzzle's reward is unlocked, and one that's the reward of two has two locks.
- If a type has an `answer`, then the fragments of the clues in its `spelled_by` slot, in the order listed, have to spell the puzzle's answer. With a `cipher` in that shape, such as `{"...": "S", "---": "O"}`, fragments are marks with spaces between them, and are decoded first.
- A **symbol** is what a person sees as one character, such as `7`, `⬆️` or `🇫🇷`. Answers are counted in symbols, and each mark stands for a whole one.
- A room's **edition** is 0 until it's first marked ready. It goes up then, and whenever it's marked ready after a piece was saved or removed.

A room's check lists the problems that keep it a draft. Each has a `message`, usually a `piece`, and a `problem`, which is one of `no_puzzles`, `missing_piece`, `not_a_container`, `circular_lock` (with its `loop`), `unreachable`, `unknown_type`, `unknown_slot`, `empty_slot`, `overfull_slot`, `wrong_kind`, `wrong_shape`, `unreadable_clue` and `mismatched_code`.

### Games and results

- A game has a `time_limit` of 1 to 86,400 seconds, or 3,600 by default, and shows `elapsed`, `remaining` and `paused`. Its **clock** runs even while the server is down. Hosts can record puzzles and give hints while it's paused or out of time.
- A solve keeps the clock's **reading**, less any `?ago=N`. N is 0 to 86,400 seconds of the game's clock, so pauses don't count. If that's before the game's start or a solve that the puzzle waits for, it gets 409 `too_early`, which says which, and the most that `ago` can be. Recording a solved puzzle again changes nothing, so to correct a reading, take the puzzle back first.
- A finished game's `elapsed` is its greatest reading. After a take-back, the clock reads as though it had never stopped.
- A puzzle's **seconds** run from the latest solve that it waits for, however indirectly, or from 0. They run to its own solve, or else to `elapsed`. They're null if it's neither solved nor available.
- Closing a game keeps a **result**, with the game's `id`, `team`, `started`, `time_limit` and `elapsed`, and the room's `edition`. Its `outcome` is `escaped` if it was finished with time remaining, `overtime` if with none, and otherwise `unfinished`. Its `puzzles` say whether each was `solved`, and give its `seconds` and `hints`. A room keeps its newest 2,000.
- **Statistics** count one edition's `games` and how many `escaped`. For each puzzle they count the teams that `reached` and `solved` it and the `hints` given. Its `usual` is the median `seconds` of those who solved it, or the lower of two middle ones.
- **Offers** of hints come most overdue first, by `seconds` minus `usual`, where null counts as 0. Ties keep the room's order.

### Routes

Each role may also do all that's above it. A new member is a guest, who can see nothing.

| Role | Route | What it does |
|-|-|-|
| anyone | `POST /join`, `/login` | Takes a `name` and `password`, and returns an `id` and a bearer `token` |
| | `GET /healthz` | Says that the server is up |
| guest | `POST /logout` | Ends the session |
| host | `GET /puzzle-types`, `/puzzle-types/:name` | Lists or shows types |
| | `GET /rooms`, `/rooms/:room` | Lists or shows rooms |
| | `GET /rooms/:room/check` | Lists the `problems` that keep it from being ready |
| | `GET /rooms/:room/flow` | Its `stages`, `most_at_once`, `longest_chain`, `final_puzzles` and `unused_clues` |
| | `POST`, `GET /rooms/:room/games` | Starts a game for a `team`, with any `time_limit`, or lists each game's `id`, `team` and `started` |
| | `GET`, `DELETE /rooms/:room/games/:id` | Shows a game's progress and clock, or ends it and keeps nothing |
| | `PUT`, `DELETE /rooms/:room/games/:id/paused` | Pauses its clock, or resumes it |
| | `PUT`, `DELETE /rooms/:room/games/:id/solved/:puzzle` | Records a puzzle as solved, now or `?ago=N` seconds ago, or takes that back |
| | `GET /rooms/:room/games/:id/hints` | For each available puzzle, the hints `given`, the `next` one, its `seconds` and its `usual` |
| | `POST /rooms/:room/games/:id/hints/:puzzle` | Gives the next hint |
| | `POST /rooms/:room/games/:id/close` | Ends a game, and keeps its result |
| | `GET /rooms/:room/results` | Lists results, last closed first |
| | `GET /rooms/:room/stats` | Statistics for the current edition, or for `?edition=N` |
| builder | `POST /rooms`, `DELETE /rooms/:room` | Creates a draft from a `name` and any `pieces`, or deletes one and its results |
| | `PUT`, `DELETE /rooms/:room/pieces/:name` | Adds, replaces or removes a draft's piece |
| | `PUT`, `DELETE /rooms/:room/ready` | Marks it ready, or makes it a draft again |
| | `DELETE /rooms/:room/results/:id` | Deletes a result |
| lead | `PUT`, `DELETE /puzzle-types/:name` | Defines, replaces or deletes a type |
| owner | `GET /members`, `PUT /members/:id/role` | Lists members, or sets a `role` to `guest`, `host`, `builder` or `lead` |

A list has `items` and `next`, and takes `?limit=` and `?from=NEXT`. An error has an `error` code and a `message`. A write that's repeated with the same `idempotency-key` header is done once.

A body can have 1 MiB, or 8 MiB for `POST /rooms`. If a room's JSON is larger than that, add the rest a piece at a time.

### Running the server

It listens on 127.0.0.1:8080 and saves its data in data/. HOST, PORT and DATA change those. It also holds that data in memory, whose limit is the machine's unless you set one, as in `STET_MEMORY=1G`. The largest rooms need at least 256M, and 2,000 results of one take about 60 MB.

**Put the machine's clock right before you start the server.** Across a restart, only that clock can tell a running game how much time has passed.

### Replacing the owner

To shut out an owner who has left, or somebody who has learned their password, stop the server, and start it with a name that no member has:

    OWNER_NAME=pia OWNER_PASSWORD='another long password' tmp/main

Every other owner becomes a guest before any request is served, even with the tokens that they hold. Other members keep their roles, so look through `GET /members` for any that the old owner controls.

If OWNER_NAME names a member who isn't an owner, or the new owner can't be added, the server says why and exits with 2, and nobody's role changes. Start it with a new name, or with OWNER_NAME unset or empty to keep the owner that it has.

### When space runs out

A write gets 507 `no_space` once stored data takes this much of the memory limit:

| From | What's refused |
|-|-|
| 46% | Saving a puzzle type |
| 52% | Saving a room or a piece |
| 57% | Starting a game |
| 61% | Closing a game, which then stays in play |
| 65% | Recording a solve or giving a hint |

The rest is kept so that staff can still log in and delete drafts. To free space, delete rooms, results, types or games, or restart with a higher `STET_MEMORY`. Idempotency keys can count toward these limits too, since each is kept for a day with its reply. In the largest room, that's about 65 KB for each solve.

### Data from earlier releases

All that earlier releases saved still opens. **They can't open what this one saves,** so back up data/ first if you may go back.

- Some counted code points, so `⬆️` was two symbols. A room that they left ready stays ready and playable even if today's count faults it. Its check reports the problem, and marking it ready again gets 409 `has_problems`.
- One of their types may have a mark that stands for part of a symbol. It still decodes that way, but any save of it gets 400 until it's mended.
- A room from before editions is edition 1 if it's ready, and otherwise 0.
- A game from before clocks has null times, and its offers keep the room's order, though they have `usual`. Pausing, resuming or closing it gets 409 `untimed`, and so does any solve with `ago`, even a repeated one.
