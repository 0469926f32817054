# Escape Room Puzzle Kits

An HTTP service for an escape room team. Lead designers define reusable puzzle types, builders assemble rooms from them, and hosts follow each game. The service checks a room for dead ends and mismatched codes, works out what opens when, and says which hints fit a team's progress.

## Running it

    stet build
    OWNER_NAME=olga OWNER_PASSWORD='a long password' tmp/main

It listens on 127.0.0.1:8080 and saves its data in data/. HOST, PORT and DATA change those. It also holds that data in memory, whose limit is the machine's unless you set one, as in `STET_MEMORY=1G`. The largest rooms need at least 256M.

In another shell, log in, define a padlock, and build a room where two cards open a chest:

    TOKEN=$(curl -s 127.0.0.1:8080/login --json '{"name":"olga","password":"a long password"}' |
      sed 's/.*"token":"\([^"]*\)".*/\1/')
    api() { curl -s -X "$1" "127.0.0.1:8080$2" -H "Authorization: Bearer $TOKEN" ${3:+--json "$3"}; echo; }

    api PUT /puzzle-types/padlock '{
      "needs": {"digits": {"kind": "card", "many": true}},
      "reveals": {"opens": {"kind": "box"}},
      "answer": {"symbols": "0123456789", "min_length": 3, "max_length": 4, "spelled_by": "digits"}}'

    api POST /rooms '{"name": "study", "pieces": {
      "chest": {"piece": "container", "kind": "box"},
      "red": {"piece": "clue", "kind": "card", "fragment": "47"},
      "blue": {"piece": "clue", "kind": "card", "fragment": "1", "inside": "chest"},
      "dial": {"piece": "puzzle", "type": "padlock", "answer": "471", "hints": ["Find two cards."],
               "inputs": {"digits": ["red", "blue"]}, "rewards": {"opens": ["chest"]}}}}'

    api PUT /rooms/study/ready

That's refused with a loop, since the blue card is locked in the chest that it opens. Move the card, and start a game:

    api PUT /rooms/study/pieces/blue '{"piece": "clue", "kind": "card", "fragment": "1"}'
    api PUT /rooms/study/ready
    api GET /rooms/study/flow
    GAME=$(api POST /rooms/study/games '{"team": "Owls"}' | sed 's/.*"id":"\([^"]*\)".*/\1/')
    api GET /rooms/study/games/$GAME/hints

### Replacing the owner

To shut out an owner who has left, or somebody who has learned their password, restart the server with a name that no member has:

    OWNER_NAME=pia OWNER_PASSWORD='another long password' tmp/main

Whenever OWNER_NAME names an owner, new or existing, every other owner becomes a guest before any request is served. That binds the tokens that they hold, and the owner can then give them a role like any member. Other members keep their roles, and an existing owner keeps their password.

Nobody's role changes if OWNER_NAME isn't set, if it names a member who isn't an owner (even a former one), or if the new owner can't be added, as with too short a password. The server still starts, so log in as the new owner and look over `GET /members`.

## How a room works

A room is made of named **pieces**. Any piece can be `inside` a container and have a `description`.

- A **container** is a box, a drawer or a second chamber. A **clue** is anything that players find, and may carry a `fragment` of an answer. Both have a `kind`, which is a word of your choosing.
- A **puzzle** has a `type`, and fills that type's `needs` with `inputs` and its `reveals` with `rewards`. A slot takes one piece of its kind, or one or more if it's `many`. A puzzle's `hints` go from gentle to direct.
- A piece **waits for** the container that it's in, a puzzle waits for its inputs, and a reward waits for every puzzle that reveals it. So a container that's no puzzle's reward is unlocked, and one that's the reward of two has two locks.
- If a type has an `answer`, then the fragments of the clues in its `spelled_by` slot, in the order listed, have to spell the puzzle's answer. With a `cipher` in that shape, such as `{"...": "S", "---": "O"}`, fragments are marks with spaces between them, and are decoded first.
- A **symbol** is what a person sees as one character, such as `7`, `⬆️` or `🇫🇷` (a Unicode extended grapheme cluster). That goes for a type's `symbols`, an answer and what a mark stands for. A part of a symbol isn't that symbol.

Earlier releases counted code points, so `⬆️` was two symbols. All that they saved still opens. A room that's already ready stays ready and playable even if today's count faults it. Its check then reports the problem, and once it's a draft it needs mending like any other.

## Routes

Each role may also do all that's above it. A new member is a guest, who can see nothing.

| Role | Route | What it does |
|-|-|-|
| anyone | `POST /join`, `/login` | Takes a `name` and `password`, and returns an `id` and a bearer `token` |
| | `GET /healthz` | Says that the server is up |
| guest | `POST /logout` | Ends the session |
| host | `GET /puzzle-types`, `/puzzle-types/:name` | Lists or shows types |
| | `GET /rooms`, `/rooms/:room` | Lists or shows rooms |
| | `GET /rooms/:room/check` | Lists the `problems` that keep it from being ready |
| | `GET /rooms/:room/flow` | Its `stages`, `most_at_once`, `longest_chain`, `final_puzzles` and `unused_clues` |
| | `POST`, `GET /rooms/:room/games` | Starts a game for a `team`, or lists games |
| | `GET`, `DELETE /rooms/:room/games/:id` | Shows a game's progress, or ends it |
| | `PUT`, `DELETE /rooms/:room/games/:id/solved/:puzzle` | Records a puzzle as solved, or takes that back |
| | `GET /rooms/:room/games/:id/hints` | For each available puzzle, the hints `given` and the `next` one |
| | `POST /rooms/:room/games/:id/hints/:puzzle` | Gives the next hint |
| builder | `POST /rooms`, `DELETE /rooms/:room` | Creates a draft from a `name` and any `pieces`, or deletes one |
| | `PUT`, `DELETE /rooms/:room/pieces/:name` | Adds, replaces or removes a draft's piece |
| | `PUT`, `DELETE /rooms/:room/ready` | Marks it ready, or makes it a draft again |
| lead | `PUT`, `DELETE /puzzle-types/:name` | Defines, replaces or deletes a type |
| owner | `GET /members`, `PUT /members/:id/role` | Lists members, or sets a `role` to `guest`, `host`, `builder` or `lead` |

A list has `items` and `next`, and takes `?limit=` and `?from=NEXT`. An error has an `error` code and a `message`. A write that's repeated with the same `idempotency-key` header is done once.

A body can have 1 MiB, or 8 MiB for `POST /rooms`. If a room's JSON is larger than that, add the rest a piece at a time.

Each problem has a `message`, usually a `piece`, and a `problem`, which is one of `no_puzzles`, `missing_piece`, `not_a_container`, `circular_lock` (with its `loop`), `unreachable`, `unknown_type`, `unknown_slot`, `empty_slot`, `overfull_slot`, `wrong_kind`, `wrong_shape`, `unreadable_clue` and `mismatched_code`.

## What's proved, and what's tested

A room is **sound** if it has a puzzle, every piece that it names exists, it has no loop, and some order of play solves every puzzle. Each puzzle's slots also have to be filled as its type asks, each answer has to have its type's length and symbols, and each lock's fragments, decoded by any cipher, have to spell its answer exactly.

**Proved,** for every room and every team's progress:

- A room's check finds no problems, and a draft is marked ready, if and only if it's sound.
- A circular lock is reported if the room has a loop, and each one comes with a real loop. That separate loops are each reported is only tested.
- The puzzles that are called unreachable are just those that no order of play gets to.
- A team is offered just the unsolved puzzles whose place and inputs it can get to with what it has solved. So no unsolved puzzle stands in the way of one, and in a ready room there's always one until all are solved.
- No puzzle is listed twice among a game's offers, or among its `available` puzzles.
- An offer has the hints that the team has had for that puzzle, and the next one. Giving a hint gives that next one, and works whenever the puzzle is on offer and has one left.
- A puzzle is newly recorded as solved if and only if it's on offer. It can be taken back if and only if the team could have solved the others without it, and nothing else changes.

**Proved for every route,** including any that's added later:

- A room is sound by the stored types when it's marked ready, and stays sound while it's ready.
- A type is only saved if each of its cipher's marks stands for one whole symbol of its own.
- A ready room keeps its pieces, its types keep all but their descriptions, and a room that has games is ready.
- A game starts with nothing solved and no hints. After that, a hint or a solved puzzle is only recorded for a puzzle that's on offer in that game's own room, and a puzzle's hints are recorded one at a time.
- A game never lists a solved puzzle twice, nor one without the puzzles that it waits for.

**Where the proofs stop:**

- They cover calls that return, so they don't rule out a panic or a slow request. They take the word of Stet's libraries, such as the store.
- That only ready rooms have games, and that no game repeats or skips a solved puzzle, is proved of data that this server built up from an empty store. A room that an earlier release marked ready may have an answer of the wrong shape.
- Splitting text into symbols is only tested.
- The rules for every route only say what can't be saved. That a route saves what was asked, and leaves other drafts, pieces, games and solved puzzles alone, is only tested.
- They end at the values that a handler is given and gets back. Reading a request, putting those values in the reply, and the wording of problems are only tested. So is which fault a problem has, apart from loops and unreachable puzzles.

**Checked on every write,** which is refused otherwise: each kind of data is changed only by its role, and the quotas hold. Those aren't proved. The rules about ready rooms and ciphers are checked as well as proved.

**Checked by the compiler:** apart from `/healthz`, only the routes for accounts can take a caller who's anonymous or merely signed in, and they can't read the tables outside a write. Which role each route asks for, and that no reply to an outsider shows a room, are only tested.

**Only tested:**

- Against slow models, on generated rooms and drafts: all of a room's flow, and that each group of pieces which wait for each other has one loop reported.
- On a simulated server: that valid requests are accepted, who may use each route, who's an owner after a restart, a game's `finished` and `within_reach`, requests that race, and crashes and disk faults.
- On two simulated servers, one with a room and one without: that a guest or a stranger gets the same replies from both.
- On the built server, by test/run.py: the largest rooms and bodies, a server that's full of rooms, that saved data outlasts a kill, and that an earlier release's data opens.

NOTES.md has the rules that must always hold, and the smaller rules and limits.
