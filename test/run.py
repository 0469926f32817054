#!/usr/bin/env python3
"""Drives the built server, with real sockets and files, on the largest rooms and on old data.

It's run in an empty folder, with the program's path in PROGRAM and a free port in PORT.
"""
import json

from harness import call, encode, log_in, send, serving, start_game
from rooms import (
    BOXES, CARDS, PROSE, PUZZLES, VAULT, largest_room, names, open_bare_rooms, puzzle, save_the_largest_room,
)

CRAMMED_BYTES = (8 << 20) - 200  # The largest body, less what goes around the part that fills it.


def check_the_limit_on_pieces():
    call("PUT", "/rooms/largest/pieces/one-more", {"piece": "clue", "kind": "card"}, 409)
    call("PUT", f"/rooms/largest/pieces/{PUZZLES[0]}", puzzle())


def play_the_largest_room():
    """Returns the path of a game in it."""
    assert len(call("GET", "/rooms/largest")["pieces"]) == 1000
    assert call("GET", "/rooms/largest/check")["problems"] == []
    assert call("GET", "/rooms/largest/flow")["most_at_once"] == 200
    call("PUT", "/rooms/largest/ready")

    game = "/rooms/largest/games/" + call("POST", "/rooms/largest/games", {"team": "Owls"}, 201)["id"]
    assert len(call("GET", f"{game}/hints")["hints"]) == 200
    call("POST", f"{game}/hints/{PUZZLES[2]}")
    call("PUT", f"{game}/solved/{PUZZLES[0]}")
    assert call("PUT", f"{game}/solved/{PUZZLES[1]}?ago=86400", status=409)["error"] == "too_early"
    call("PUT", f"{game}/solved/{PUZZLES[1]}?ago=0")
    call("DELETE", f"{game}/solved/{PUZZLES[0]}")
    return game


def check_the_longest_room():
    pieces = largest_room()
    for name, inside, opens in zip(PUZZLES, BOXES[201:], BOXES[200:]):
        pieces[name] = puzzle(inside) | {"inputs": {"cards": CARDS}, "rewards": {"prizes": [opens]}}
    call("POST", "/rooms", {"name": "long", "pieces": pieces}, 201)
    flow = call("GET", "/rooms/long/flow")
    assert flow["longest_chain"] == PUZZLES[::-1] and flow["most_at_once"] == 1

    call("PUT", f"/rooms/long/pieces/{BOXES[-1]}", pieces[BOXES[-1]] | {"inside": BOXES[0]})
    problems = call("PUT", "/rooms/long/ready", status=409)["problems"]
    assert problems[0]["loop"] == PUZZLES[:1] + BOXES[201:] + BOXES[:201] + PUZZLES[:1]


def check_the_most_broken_room():
    call("POST", "/rooms", {"name": "broken", "pieces": {name: puzzle() for name in PUZZLES}}, 201)
    assert len(call("GET", "/rooms/broken/check")["problems"]) == 200 * (128 + 2)
    call("PUT", "/rooms/broken/ready", status=409)


def check_the_longest_fragments():
    call("PUT", "/puzzle-types/runes", VAULT | {"answer": VAULT["answer"] | {"cipher": {"x": "7"}}}, 201)
    pieces = largest_room()
    for name in PUZZLES:
        pieces[name]["type"] = "runes"
    for name in CARDS:
        pieces[name]["fragment"] = "x " * 200
    call("POST", "/rooms", {"name": "runes", "pieces": pieces}, 201)
    problems = call("PUT", "/rooms/runes/ready", status=409)["problems"]
    assert [problem["problem"] for problem in problems] == ["mismatched_code"] * 200


def check_the_longest_symbol():
    """Each puzzle's clues spell 12 MB."""
    symbol = "é" + "\u0301" * 499
    shape = VAULT["answer"] | {"symbols": symbol, "cipher": {"x": symbol}}
    call("PUT", "/puzzle-types/runes", VAULT | {"answer": shape})
    problems = call("GET", "/rooms/runes/check")["problems"]
    assert [problem["problem"] for problem in problems] == ["wrong_shape", "mismatched_code"] * 200
    assert call("PUT", "/rooms/runes/ready", status=409)["problems"] == problems


def ready_the_room_with_the_most_symbols():
    """Each symbol of each answer is the last of its type's 1,000."""
    shape = VAULT["answer"] | {"symbols": "0" * 999 + "7", "cipher": {f"{i}": "7" for i in range(256)}}
    call("PUT", "/puzzle-types/many", VAULT | {"answer": shape}, 201)
    pieces = largest_room()
    for name in PUZZLES:
        pieces[name] |= {"type": "many", "answer": "7" * 100}
    pieces[CARDS[0]]["fragment"] = "7 " * (100 - len(CARDS[1:]))
    call("POST", "/rooms", {"name": "with-many", "pieces": pieces}, 201)
    call("PUT", "/rooms/with-many/ready")


def keep_the_most_results():
    """Each has 200 puzzles. One more game is closed than the room can keep."""
    open_bare_rooms({"busy": 200})
    closed = []
    for _ in range(2001):
        game = start_game("busy")
        call("PUT", f"{game}/solved/{PUZZLES[0]}")
        closed.append(call("POST", f"{game}/close", status=201)["id"])

    listed, cursor = [], ""
    while cursor is not None:
        page = call("GET", f"/rooms/busy/results?limit=200&from={cursor}")
        assert len(page["items"]) == 200
        listed += [result["id"] for result in page["items"]]
        cursor = page["next"]
    assert listed == closed[:0:-1]


def use_the_most_results():
    stats = call("GET", "/rooms/busy/stats")
    assert [(found["reached"], found["solved"]) for found in stats["puzzles"]] == [(2000, 2000)] + [(2000, 0)] * 199
    assert len(call("GET", "/rooms/busy/results?limit=200")["items"]) == 200
    game = start_game("busy")
    offers = call("GET", f"{game}/hints")["hints"]
    assert [offer["puzzle"] for offer in offers if offer["usual"] is not None] == PUZZLES[:1]
    call("DELETE", game, status=204)
    call("DELETE", "/rooms/busy/ready")
    call("DELETE", "/rooms/busy", status=204)


def full_list(item):
    return [item] * (CRAMMED_BYTES // (len(encode(item)) + len(",")))


def full_map(value):
    return {f"{i:05x}": value for i in range(CRAMMED_BYTES // (len(encode(value)) + len('"00000":,')))}


def refuse_crammed_bodies():
    """Whichever list or map of a room fills the body, the reply says that it has too many."""
    bare = {"piece": "puzzle", "type": "t"}
    rooms = [full_map({"piece": "clue", "kind": "k"}), full_map(bare), {"p": bare | {"hints": full_list("h")}}]
    for slots in [{"keys": full_list("k")}, full_map([]), full_map(["k"] * 64)]:
        rooms += [{"p": bare | {side: slots}} for side in ["inputs", "rewards"]]
    for pieces in rooms:
        assert "at most" in call("POST", "/rooms", {"name": "crammed", "pieces": pieces}, 400)["message"]


def add_rooms_until_refused():
    """Smaller ones fill the space that's too small for the larger."""
    card = {"piece": "clue", "kind": "card", "description": PROSE}
    for size in [1000, 100, 20]:
        pieces = {name: card for name in names("c", size)}
        for room in names(f"filler-{size}-", 1000):
            if send("POST", "/rooms", {"name": room, "pieces": pieces})[0] != 201:
                break


def add_pieces_until_refused(rooms):
    for name in PUZZLES:
        for room in rooms:
            if send("PUT", f"/rooms/{room}/pieces/{name}", puzzle())[0] != 201:
                return


def play_games_until_refused(room):
    for kept in range(2000):
        status, text = send("POST", f"/rooms/{room}/games", {"team": "t" * 200})
        if status != 201:
            break
        call("POST", f"/rooms/{room}/games/{json.loads(text)['id']}/close", status=201)
    assert status == 507 and json.loads(text)["error"] == "no_space"
    assert call("GET", f"/rooms/{room}/stats")["games"] == kept


def use_a_server_that_is_full_of_rooms():
    """However much builders have saved, a room can still be checked, played and deleted."""
    save_the_largest_room()
    drafts = names("draft", 500)
    for room in drafts:
        call("POST", "/rooms", {"name": room}, 201)
    add_rooms_until_refused()
    add_pieces_until_refused(drafts)

    # They weren't refused too soon, since each of these takes over 1 MB.
    call("GET", "/rooms/" + names("filler-1000-", 70)[-1])

    log_in()
    game = play_the_largest_room()
    call("DELETE", game, status=204)
    play_games_until_refused("largest")
    call("DELETE", "/rooms/largest/ready")
    call("DELETE", "/rooms/largest", status=204)


with serving() as server:
    save_the_largest_room()
    check_the_limit_on_pieces()
    game = play_the_largest_room()
    check_the_longest_room()
    check_the_most_broken_room()
    check_the_longest_fragments()
    check_the_longest_symbol()
    refuse_crammed_bodies()

    # The data is really on the disk.
    server.kill_and_restart()
    assert call("GET", game)["solved"] == [PUZZLES[1]]
    assert [found["puzzle"] for found in call("POST", f"{game}/close", status=201)["puzzles"]] == PUZZLES
    assert [room["ready"] for room in call("GET", "/rooms")["items"]] == [False, True, False, False]

    ready_the_room_with_the_most_symbols()
    server.process.terminate()
    assert server.process.wait(10) == 0, "the server didn't stop cleanly"

with serving(DATA="small", STET_MEMORY="256M"):
    use_a_server_that_is_full_of_rooms()

with serving(DATA="busy", STET_MEMORY="256M"):
    keep_the_most_results()
    add_rooms_until_refused()
    use_the_most_results()
