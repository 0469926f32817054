# Escape Room Puzzle Kits

An HTTP service for an escape room team. Lead designers define reusable puzzle types, builders assemble rooms from them, and hosts follow each game. The service checks a room for dead ends and mismatched codes, works out what opens when, and says which hints fit a team's progress.

## Running it

    stet build
    OWNER_NAME=olga OWNER_PASSWORD='a long password' tmp/main

It listens on 127.0.0.1:8080 and saves its data in data/. HOST, PORT and DATA change those.

In another shell, log in, define a padlock, and build a room where two cards open a chest:

    TOKEN=$(curl -s 127.0.0.1:8080/login --json '{"name":"olga","password":"a long password"}' |
      sed 's/.*"token":"\([^"]*\)".*/\1/')
    api() { curl -s -X "$1" "127.0.0.1:8080$2" -H "Authorization: Bearer $TOKEN" ${3:+--json "$3"}; echo; }

    api PUT /puzzle-types/padlock '{
      "needs": {"digits": {"kind": "card", "many": true}},
      "reveals": {"opens": {"kind": "box"}},
      "answer": {"symbols": "0123456789", "min_length": 3, "max_length": 4, "spelled_by": "digits"}}'

    api POST /rooms '{"name": "study", "pieces": {
      "chest": {"piece": "container", "kind": "box"},
      "red": {"piece": "clue", "kind": "card", "fragment": "47"},
      "blue": {"piece": "clue", "kind": "card", "fragment": "1", "inside": "chest"},
      "dial": {"piece": "puzzle", "type": "padlock", "answer": "471", "hints": ["Find two cards."],
               "inputs": {"digits": ["red", "blue"]}, "rewards": {"opens": ["chest"]}}}}'

    api PUT /rooms/study/ready

That's refused with a loop, since the blue card is locked in the chest that it opens. Move the card, and start a game:

    api PUT /rooms/study/pieces/blue '{"piece": "clue", "kind": "card", "fragment": "1"}'
    api PUT /rooms/study/ready
    api GET /rooms/study/flow
    GAME=$(api POST /rooms/study/games '{"team": "Owls"}' | sed 's/.*"id":"\([^"]*\)".*/\1/')
    api GET /rooms/study/games/$GAME/hints

## How a room works

A room is made of named **pieces**. Any piece can be `inside` a container and have a `description`.

- A **container** is a box, a drawer or a second chamber. A **clue** is anything that players find, and may carry a `fragment` of an answer. Both have a `kind`, which is a word of your choosing.
- A **puzzle** has a `type`, and fills that type's `needs` with `inputs` and its `reveals` with `rewards`. A slot takes one piece of its kind, or one or more if it's `many`. A puzzle's `hints` go from gentle to direct.
- A piece **waits for** the container that it's in, a puzzle waits for its inputs, and a reward waits for every puzzle that reveals it. So a container that's no puzzle's reward is unlocked, and one that's the reward of two has two locks.
- If a type has an `answer`, then the fragments of the clues in its `spelled_by` slot, in the order listed, have to spell the puzzle's answer. With a `cipher` in that shape, such as `{"...": "S", "---": "O"}`, fragments are marks with spaces between them, and are decoded first.

## Routes

Each role may also do all that's above it. A new member is a guest, who can see nothing.

| Role | Route | What it does |
|-|-|-|
| anyone | `POST /join`, `/login` | Takes a `name` and `password`, and returns an `id` and a bearer `token` |
| | `GET /healthz` | Says that the server is up |
| guest | `POST /logout` | Ends the session |
| host | `GET /puzzle-types`, `/puzzle-types/:name` | Lists or shows types |
| | `GET /rooms`, `/rooms/:room` | Lists or shows rooms |
| | `GET /rooms/:room/check` | Lists the `problems` that keep it from being ready |
| | `GET /rooms/:room/flow` | Its `stages`, `most_at_once`, `longest_chain`, `final_puzzles` and `unused_clues` |
| | `POST`, `GET /rooms/:room/games` | Starts a game for a `team`, or lists games |
| | `GET`, `DELETE /rooms/:room/games/:id` | Shows a game's progress, or ends it |
| | `PUT`, `DELETE /rooms/:room/games/:id/solved/:puzzle` | Records a puzzle as solved, or takes that back |
| | `GET /rooms/:room/games/:id/hints` | For each available puzzle, the hints `given` and the `next` one |
| | `POST /rooms/:room/games/:id/hints/:puzzle` | Gives the next hint |
| builder | `POST /rooms`, `DELETE /rooms/:room` | Creates a draft from a `name` and any `pieces`, or deletes one |
| | `PUT`, `DELETE /rooms/:room/pieces/:name` | Adds, replaces or removes a draft's piece |
| | `PUT`, `DELETE /rooms/:room/ready` | Marks it ready, or makes it a draft again |
| lead | `PUT`, `DELETE /puzzle-types/:name` | Defines, replaces or deletes a type |
| owner | `GET /members`, `PUT /members/:id/role` | Lists members, or sets a `role` to `guest`, `host`, `builder` or `lead` |

A list has `items` and `next`, and takes `?limit=` and `?from=NEXT`. An error has an `error` code and a `message`. A write that's repeated with the same `idempotency-key` header is done once.

Each problem has a `message`, usually a `piece`, and a `problem`, which is one of `no_puzzles`, `missing_piece`, `not_a_container`, `circular_lock` (with its `loop`), `unreachable`, `unknown_type`, `unknown_slot`, `empty_slot`, `overfull_slot`, `wrong_kind`, `wrong_shape`, `unreadable_clue` and `mismatched_code`.

## What's proved, and what's tested

**Proved,** for every room and every team's progress:

- A room is marked ready only if there's an order of play that solves every puzzle, and every piece that it names exists.
- It's marked ready only if each puzzle's slots are filled as its type asks, each answer has its type's length and symbols, and each lock's fragments spell its answer exactly. Reading a piece's place, kind and fragment, decoding by a cipher and fetching the room's types are only tested.
- No edit leaves a room ready with different pieces.
- A hint is offered or given only for an unsolved puzzle whose place and inputs the team can get to with what it has solved, and it's one of that puzzle's own hints. A puzzle is only recorded as solved on the same terms. That the routes pass on the right room and game is only tested.

**Checked on every write,** which is refused otherwise: a ready room passes its check, keeps its pieces and its types, and stays ready while it has games; each kind of data is changed only by its role; and the quotas hold.

**Only tested:**

- Against slow models, on generated rooms: each circular lock is reported with a real loop; no reachable puzzle is called unreachable; the stages, the most puzzles at once and the longest chain are right; and every available puzzle is offered.
- On a simulated server: that a sound room is accepted, who may use each route, the order of hints, requests that race, and crashes and disk faults.
- On the built server, by test/run.py: the largest rooms, and that saved data outlasts a kill.

NOTES.md has the open questions, and the smaller rules and limits.
