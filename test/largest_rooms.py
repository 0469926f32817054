#!/usr/bin/env python3
"""Gives the built server the rooms and bodies that are the most work for it."""
from harness import call, encode, serving
from rooms import BOXES, CARDS, PUZZLES, VAULT, largest_room, play_the_largest_room, puzzle, save_the_largest_room


def save_draft(room, pieces):
    call("POST", "/rooms", {"name": room, "pieces": pieces}, 201)


def vault_with(**shape):
    return VAULT | {"answer": VAULT["answer"] | shape}


def the_largest_room_takes_no_more_pieces_but_one_can_be_replaced():
    with serving(DATA="limit", STET_MEMORY="256M"):
        save_the_largest_room()
        call("PUT", "/rooms/largest/pieces/one-more", {"piece": "clue", "kind": "card"}, 409)
        call("PUT", f"/rooms/largest/pieces/{PUZZLES[0]}", puzzle())


def longest_room():
    """Each puzzle is in a box that the next one opens."""
    pieces = largest_room()
    for name, inside, opens in zip(PUZZLES, BOXES[201:], BOXES[200:]):
        pieces[name] = puzzle(inside) | {"inputs": {"cards": CARDS}, "rewards": {"prizes": [opens]}}
    return pieces


def the_longest_chain_and_loop_are_reported_whole():
    with serving(DATA="long"):
        call("PUT", "/puzzle-types/vault", VAULT, 201)
        pieces = longest_room()
        save_draft("long", pieces)
        flow = call("GET", "/rooms/long/flow")
        assert flow["longest_chain"] == PUZZLES[::-1] and flow["most_at_once"] == 1

        call("PUT", f"/rooms/long/pieces/{BOXES[-1]}", pieces[BOXES[-1]] | {"inside": BOXES[0]})
        problems = call("PUT", "/rooms/long/ready", status=409)["problems"]
        assert problems[0]["loop"] == PUZZLES[:1] + BOXES[201:] + BOXES[:201] + PUZZLES[:1]


def most_broken_room():
    """It has none of the pieces that its puzzles name."""
    return {name: puzzle() for name in PUZZLES}


def every_problem_of_the_most_broken_room_is_reported():
    with serving(DATA="broken"):
        call("PUT", "/puzzle-types/vault", VAULT, 201)
        save_draft("broken", most_broken_room())
        assert len(call("GET", "/rooms/broken/check")["problems"]) == 200 * (128 + 2)
        call("PUT", "/rooms/broken/ready", status=409)


RUNES = vault_with(cipher={"x": "7"})


def room_of_runes():
    """Its puzzles have the type `runes`, and each card has as many marks as fit."""
    pieces = largest_room()
    for name in PUZZLES:
        pieces[name]["type"] = "runes"
    for name in CARDS:
        pieces[name]["fragment"] = "x " * 200
    return pieces


def the_longest_fragments_are_decoded():
    with serving(DATA="fragments"):
        call("PUT", "/puzzle-types/runes", RUNES, 201)
        save_draft("runes", room_of_runes())
        problems = call("PUT", "/rooms/runes/ready", status=409)["problems"]
        assert [problem["problem"] for problem in problems] == ["mismatched_code"] * 200


def the_longest_fragments_are_decoded_to_the_longest_symbol():
    """Each puzzle's clues spell 12 MB once the type is replaced."""
    with serving(DATA="symbol"):
        call("PUT", "/puzzle-types/runes", RUNES, 201)
        save_draft("runes", room_of_runes())
        symbol = "é" + "\u0301" * 499
        call("PUT", "/puzzle-types/runes", vault_with(symbols=symbol, cipher={"x": symbol}))
        problems = call("GET", "/rooms/runes/check")["problems"]
        assert [problem["problem"] for problem in problems] == ["wrong_shape", "mismatched_code"] * 200
        assert call("PUT", "/rooms/runes/ready", status=409)["problems"] == problems


def the_room_with_the_most_symbols_is_marked_ready():
    """Each symbol of each answer is the last of its type's 1,000."""
    many = vault_with(symbols="0" * 999 + "7", cipher={f"{i}": "7" for i in range(256)})
    pieces = largest_room()
    for name in PUZZLES:
        pieces[name] |= {"type": "many", "answer": "7" * 100}
    pieces[CARDS[0]]["fragment"] = "7 " * (100 - len(CARDS[1:]))

    with serving(DATA="many"):
        call("PUT", "/puzzle-types/many", many, 201)
        save_draft("many", pieces)
        call("PUT", "/rooms/many/ready")


CRAMMED_BYTES = (8 << 20) - 200  # The largest body, less what goes around the part that fills it.


def full_list(item):
    return [item] * (CRAMMED_BYTES // (len(encode(item)) + len(",")))


def full_map(value):
    return {f"{i:05x}": value for i in range(CRAMMED_BYTES // (len(encode(value)) + len('"00000":,')))}


def crammed_bodies_are_refused():
    """Whichever list or map of a room fills the body, the reply says that it has too many."""
    bare = {"piece": "puzzle", "type": "t"}
    rooms = [full_map({"piece": "clue", "kind": "k"}), full_map(bare), {"p": bare | {"hints": full_list("h")}}]
    for slots in [{"keys": full_list("k")}, full_map([]), full_map(["k"] * 64)]:
        rooms += [{"p": bare | {side: slots}} for side in ["inputs", "rewards"]]

    with serving(DATA="crammed"):
        for pieces in rooms:
            assert "at most" in call("POST", "/rooms", {"name": "crammed", "pieces": pieces}, 400)["message"]


def large_rooms_and_a_game_outlast_a_kill_and_the_server_stops_cleanly():
    with serving() as server:
        save_the_largest_room()
        game = play_the_largest_room()
        call("PUT", "/puzzle-types/runes", RUNES, 201)
        for room, pieces in [("long", longest_room()), ("broken", most_broken_room()), ("runes", room_of_runes())]:
            save_draft(room, pieces)
            call("PUT", f"/rooms/{room}/ready", status=409)

        server.kill_and_restart()
        assert call("GET", game)["solved"] == [PUZZLES[1]]
        assert [found["puzzle"] for found in call("POST", f"{game}/close", status=201)["puzzles"]] == PUZZLES
        listed = [(room["name"], room["ready"]) for room in call("GET", "/rooms")["items"]]
        assert listed == [("broken", False), ("largest", True), ("long", False), ("runes", False)]

        server.process.terminate()
        assert server.process.wait(10) == 0, "the server didn't stop cleanly"


the_largest_room_takes_no_more_pieces_but_one_can_be_replaced()
the_longest_chain_and_loop_are_reported_whole()
every_problem_of_the_most_broken_room_is_reported()
the_longest_fragments_are_decoded()
the_longest_fragments_are_decoded_to_the_longest_symbol()
the_room_with_the_most_symbols_is_marked_ready()
crammed_bodies_are_refused()
large_rooms_and_a_game_outlast_a_kill_and_the_server_stops_cleanly()
