#!/usr/bin/env python3
"""Drives the built server, with real sockets and files, on the largest rooms and on old data.

It's run in an empty folder, with the program's path in PROGRAM and a free port in PORT.
"""
from harness import call, encode, serving
from rooms import BOXES, CARDS, PUZZLES, VAULT, largest_room, play_the_largest_room, puzzle, save_the_largest_room

CRAMMED_BYTES = (8 << 20) - 200  # The largest body, less what goes around the part that fills it.


def check_the_limit_on_pieces():
    call("PUT", "/rooms/largest/pieces/one-more", {"piece": "clue", "kind": "card"}, 409)
    call("PUT", f"/rooms/largest/pieces/{PUZZLES[0]}", puzzle())


def check_the_longest_room():
    pieces = largest_room()
    for name, inside, opens in zip(PUZZLES, BOXES[201:], BOXES[200:]):
        pieces[name] = puzzle(inside) | {"inputs": {"cards": CARDS}, "rewards": {"prizes": [opens]}}
    call("POST", "/rooms", {"name": "long", "pieces": pieces}, 201)
    flow = call("GET", "/rooms/long/flow")
    assert flow["longest_chain"] == PUZZLES[::-1] and flow["most_at_once"] == 1

    call("PUT", f"/rooms/long/pieces/{BOXES[-1]}", pieces[BOXES[-1]] | {"inside": BOXES[0]})
    problems = call("PUT", "/rooms/long/ready", status=409)["problems"]
    assert problems[0]["loop"] == PUZZLES[:1] + BOXES[201:] + BOXES[:201] + PUZZLES[:1]


def check_the_most_broken_room():
    call("POST", "/rooms", {"name": "broken", "pieces": {name: puzzle() for name in PUZZLES}}, 201)
    assert len(call("GET", "/rooms/broken/check")["problems"]) == 200 * (128 + 2)
    call("PUT", "/rooms/broken/ready", status=409)


def check_the_longest_fragments():
    call("PUT", "/puzzle-types/runes", VAULT | {"answer": VAULT["answer"] | {"cipher": {"x": "7"}}}, 201)
    pieces = largest_room()
    for name in PUZZLES:
        pieces[name]["type"] = "runes"
    for name in CARDS:
        pieces[name]["fragment"] = "x " * 200
    call("POST", "/rooms", {"name": "runes", "pieces": pieces}, 201)
    problems = call("PUT", "/rooms/runes/ready", status=409)["problems"]
    assert [problem["problem"] for problem in problems] == ["mismatched_code"] * 200


def check_the_longest_symbol():
    """Each puzzle's clues spell 12 MB."""
    symbol = "é" + "\u0301" * 499
    shape = VAULT["answer"] | {"symbols": symbol, "cipher": {"x": symbol}}
    call("PUT", "/puzzle-types/runes", VAULT | {"answer": shape})
    problems = call("GET", "/rooms/runes/check")["problems"]
    assert [problem["problem"] for problem in problems] == ["wrong_shape", "mismatched_code"] * 200
    assert call("PUT", "/rooms/runes/ready", status=409)["problems"] == problems


def ready_the_room_with_the_most_symbols():
    """Each symbol of each answer is the last of its type's 1,000."""
    shape = VAULT["answer"] | {"symbols": "0" * 999 + "7", "cipher": {f"{i}": "7" for i in range(256)}}
    call("PUT", "/puzzle-types/many", VAULT | {"answer": shape}, 201)
    pieces = largest_room()
    for name in PUZZLES:
        pieces[name] |= {"type": "many", "answer": "7" * 100}
    pieces[CARDS[0]]["fragment"] = "7 " * (100 - len(CARDS[1:]))
    call("POST", "/rooms", {"name": "with-many", "pieces": pieces}, 201)
    call("PUT", "/rooms/with-many/ready")


def full_list(item):
    return [item] * (CRAMMED_BYTES // (len(encode(item)) + len(",")))


def full_map(value):
    return {f"{i:05x}": value for i in range(CRAMMED_BYTES // (len(encode(value)) + len('"00000":,')))}


def refuse_crammed_bodies():
    """Whichever list or map of a room fills the body, the reply says that it has too many."""
    bare = {"piece": "puzzle", "type": "t"}
    rooms = [full_map({"piece": "clue", "kind": "k"}), full_map(bare), {"p": bare | {"hints": full_list("h")}}]
    for slots in [{"keys": full_list("k")}, full_map([]), full_map(["k"] * 64)]:
        rooms += [{"p": bare | {side: slots}} for side in ["inputs", "rewards"]]
    for pieces in rooms:
        assert "at most" in call("POST", "/rooms", {"name": "crammed", "pieces": pieces}, 400)["message"]


with serving() as server:
    save_the_largest_room()
    check_the_limit_on_pieces()
    game = play_the_largest_room()
    check_the_longest_room()
    check_the_most_broken_room()
    check_the_longest_fragments()
    check_the_longest_symbol()
    refuse_crammed_bodies()

    # The data is really on the disk.
    server.kill_and_restart()
    assert call("GET", game)["solved"] == [PUZZLES[1]]
    assert [found["puzzle"] for found in call("POST", f"{game}/close", status=201)["puzzles"]] == PUZZLES
    assert [room["ready"] for room in call("GET", "/rooms")["items"]] == [False, True, False, False]

    ready_the_room_with_the_most_symbols()
    server.process.terminate()
    assert server.process.wait(10) == 0, "the server didn't stop cleanly"
