#!/usr/bin/env python3
"""Fills the built server's memory, and checks what staff can still do."""
import time
import uuid
from concurrent.futures import ThreadPoolExecutor
from contextlib import suppress

from filling import fill_with_drafts, send_until_refused
from harness import call, headers, log_in, send, serving, start_game
from rooms import PUZZLES, delete_ready_room, largest_room


def games_go_on_once_rooms_are_refused():
    with serving(DATA="rooms", STET_MEMORY="256M"):
        small_game, _ = fill_with_drafts()
        call("POST", f"{small_game}/close", status=201)
        for _ in range(100):
            game = start_game("small")
            for puzzle in PUZZLES[:15]:
                call("PUT", f"{game}/solved/{puzzle}")
            call("POST", f"{game}/close", status=201)
        assert call("GET", "/rooms/small/stats")["games"] == 101


def builders_who_save_at_once_leave_space_for_games():
    """Twelve rooms arrive when there's space for about two."""
    def save(number):
        with suppress(ConnectionError):  # A busy server may refuse a body without reading it.
            send("POST", "/rooms", {"name": f"rushed{number}", "pieces": largest_room()})

    with serving(DATA="rush", STET_MEMORY="256M"), ThreadPoolExecutor(12) as builders:
        small_game, _ = fill_with_drafts()
        for room in ["draft0", "draft1"]:
            call("DELETE", f"/rooms/{room}", status=204)
        list(builders.map(save, range(12)))
        start_game("small")
        call("POST", f"{small_game}/close", status=201)


SYMBOL = "é" + "\u0301" * 498
LARGE_TYPE = {
    "needs": {"cards": {"kind": "card"}},
    "answer": {
        "symbols": SYMBOL, "min_length": 1, "max_length": 1, "spelled_by": "cards",
        "cipher": {f"{i:032}": SYMBOL for i in range(256)},
    },
}


def a_type_is_refused_once_rooms_are():
    with serving(DATA="type", STET_MEMORY="256M"):
        _, largest_game = fill_with_drafts()

        # The server frees some memory once it's idle, which mustn't let the type in.
        for delay in [0, 2]:
            time.sleep(delay)
            message = send_until_refused([("PUT", "/puzzle-types/large", LARGE_TYPE)])
            assert "type" in message and "builder" in message, message

        assert [found["name"] for found in call("GET", "/puzzle-types")["items"]] == ["bare", "vault"]
        call("GET", f"{largest_game}/hints")
        call("POST", f"{largest_game}/hints/{PUZZLES[0]}")
        call("PUT", f"{largest_game}/solved/{PUZZLES[0]}")
        call("DELETE", "/rooms/draft0", status=204)


def with_new_keys(requests):
    """A key is stored with its reply, so this fills memory in far fewer requests."""
    for request in requests:
        headers["idempotency-key"] = uuid.uuid4().hex
        yield request


def staff_can_free_space_after_everything_is_refused():
    with serving(DATA="everything", STET_MEMORY="256M") as server:
        _, largest_game = fill_with_drafts({"big0": 200, "big1": 200})
        played = [start_game("small") for _ in range(900)]
        closed = [start_game(room) for room in ["big0", "big1"] for _ in range(900)]
        send_until_refused(("PUT", f"/puzzle-types/large{i}", LARGE_TYPE) for i in range(900))
        send_until_refused(("POST", f"{game}/close") for game in closed)
        steps = [("POST", "hints"), ("PUT", "solved")]
        send_until_refused(with_new_keys(
            (method, f"{game}/{step}/{puzzle}")
            for game in played for puzzle in PUZZLES[:15] for method, step in steps
        ))
        del headers["idempotency-key"]

        log_in()
        call("GET", f"{largest_game}/hints")
        call("DELETE", "/rooms/draft0", status=204)

        server.kill_and_restart()
        log_in()
        call("DELETE", "/rooms/draft1", status=204)
        call("DELETE", largest_game, status=204)
        delete_ready_room("largest")


def a_draft_can_be_deleted_past_every_limit():
    """An earlier release could fill memory that far, and so can idempotency keys."""
    with serving(DATA="overfull", STET_MEMORY="396M") as server:
        fill_with_drafts()
        server.kill_and_restart(STET_MEMORY="256M")
        log_in()
        call("DELETE", "/rooms/draft0", status=204)


games_go_on_once_rooms_are_refused()
builders_who_save_at_once_leave_space_for_games()
a_type_is_refused_once_rooms_are()
staff_can_free_space_after_everything_is_refused()
a_draft_can_be_deleted_past_every_limit()
