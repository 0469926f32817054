#!/usr/bin/env python3
"""Fills the built server's memory with ever smaller rooms, and then uses the largest data."""
from filling import new_games, new_rooms, send_until_refused
from harness import call, log_in, serving, start_game
from rooms import (
    PROSE, PUZZLES,
    delete_ready_room, names, open_bare_rooms, play_the_largest_room, puzzle, save_the_largest_room,
)


def fill_with_rooms_of_cards():
    """Smaller ones fill the space that's too small for the larger."""
    card = {"piece": "clue", "kind": "card", "description": PROSE}
    for size in [1000, 100, 20]:
        pieces = {name: card for name in names("c", size)}
        send_until_refused(new_rooms(names(f"filler-{size}-", 1000), pieces))


def the_largest_room_can_be_checked_played_and_deleted():
    closed = []

    def close(game):
        closed.append(call("POST", f"/rooms/largest/games/{game['id']}/close", status=201))

    with serving(DATA="largest", STET_MEMORY="256M"):
        save_the_largest_room()
        drafts = names("draft", 500)
        for room in drafts:
            call("POST", "/rooms", {"name": room}, 201)
        fill_with_rooms_of_cards()
        send_until_refused(("PUT", f"/rooms/{room}/pieces/{name}", puzzle()) for name in PUZZLES for room in drafts)

        # They weren't refused too soon, since each of these takes over 1 MB.
        call("GET", "/rooms/" + names("filler-1000-", 70)[-1])

        log_in()
        call("DELETE", play_the_largest_room(), status=204)
        send_until_refused(new_games(["largest"], count=2000), then=close)
        assert call("GET", "/rooms/largest/stats")["games"] == len(closed)
        delete_ready_room("largest")


def close_a_game_with_one_solve(room):
    game = start_game(room)
    call("PUT", f"{game}/solved/{PUZZLES[0]}")
    return call("POST", f"{game}/close", status=201)["id"]


def ids_in_full_pages(path):
    listed, cursor = [], ""
    while cursor is not None:
        page = call("GET", f"{path}?limit=200&from={cursor}")
        assert len(page["items"]) == 200
        listed += [item["id"] for item in page["items"]]
        cursor = page["next"]
    return listed


def the_most_results_can_be_listed_counted_and_deleted():
    """Each has 200 puzzles. One more game is closed than the room can keep."""
    with serving(DATA="results", STET_MEMORY="256M"):
        open_bare_rooms({"busy": 200})
        closed = [close_a_game_with_one_solve("busy") for _ in range(2001)]
        assert ids_in_full_pages("/rooms/busy/results") == closed[:0:-1]
        fill_with_rooms_of_cards()

        counts = [(found["reached"], found["solved"]) for found in call("GET", "/rooms/busy/stats")["puzzles"]]
        assert counts == [(2000, 2000)] + [(2000, 0)] * 199
        assert len(call("GET", "/rooms/busy/results?limit=200")["items"]) == 200
        game = start_game("busy")
        offers = call("GET", f"{game}/hints")["hints"]
        assert [offer["puzzle"] for offer in offers if offer["usual"] is not None] == PUZZLES[:1]
        call("DELETE", game, status=204)
        delete_ready_room("busy")


the_largest_room_can_be_checked_played_and_deleted()
the_most_results_can_be_listed_counted_and_deleted()
