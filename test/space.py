#!/usr/bin/env python3
"""Fills the built server's memory, and checks what staff can still do."""
import json
import time
import uuid
from concurrent.futures import ThreadPoolExecutor
from contextlib import contextmanager, suppress

from harness import PUZZLES, build_the_widest_room, call, headers, largest_room, log_in, send, start, start_game


def ready_room(name, size):
    pieces = {puzzle: {"piece": "puzzle", "type": "bare", "hints": ["Look up."]} for puzzle in PUZZLES[:size]}
    call("POST", "/rooms", {"name": name, "pieces": pieces}, 201)
    call("PUT", f"/rooms/{name}/ready")


def send_until_refused(requests):
    """Returns the message of the first that's refused, which has to be for lack of space."""
    for request in requests:
        status, text = send(*request)
        if status >= 300:
            refusal = json.loads(text)
            assert (status, refusal["error"]) == (507, "no_space"), (request[:2], status, refusal)
            return refusal["message"]
    raise AssertionError("none was refused")


class FullServer:
    """It has a game in a room of 15 puzzles and one in the largest room, and no space for a draft."""

    def __init__(self, folder, memory):
        self.folder = folder
        self.start(memory)

    def start(self, memory="256M"):
        self.process = start(DATA=self.folder, STET_MEMORY=memory)

    def stop(self):
        self.process.kill()
        self.process.wait()

    def fill(self, rooms):
        log_in()
        build_the_widest_room()
        call("PUT", "/rooms/wide/ready")
        call("PUT", "/puzzle-types/bare", {}, 201)
        for name, size in ({"small": 15} | rooms).items():
            ready_room(name, size)
        self.small_game, self.wide_game = start_game("small"), start_game("wide")
        send_until_refused(("POST", "/rooms", {"name": f"draft{i}", "pieces": largest_room()}) for i in range(100))

    def delete_the_largest_room(self):
        call("DELETE", self.wide_game, status=204)
        call("DELETE", "/rooms/wide/ready")
        call("DELETE", "/rooms/wide", status=204)


@contextmanager
def full_server(folder, rooms={}, memory="256M"):
    """`rooms` has the name and size of any other ready rooms, which are saved before the drafts."""
    server = FullServer(folder, memory)
    try:
        server.fill(rooms)
        yield server
    finally:
        server.stop()


def games_go_on_once_rooms_are_refused():
    with full_server("rooms") as server:
        call("POST", f"{server.small_game}/close", status=201)
        for _ in range(100):
            game = start_game("small")
            for puzzle in PUZZLES[:15]:
                call("PUT", f"{game}/solved/{puzzle}")
            call("POST", f"{game}/close", status=201)
        assert call("GET", "/rooms/small/stats")["games"] == 101


def builders_who_save_at_once_leave_space_for_games():
    """Twelve rooms arrive when there's space for about two."""
    def save(number):
        with suppress(ConnectionError):  # A busy server may refuse a body without reading it.
            send("POST", "/rooms", {"name": f"rushed{number}", "pieces": largest_room()})

    with full_server("rush") as server, ThreadPoolExecutor(12) as builders:
        for room in ["draft0", "draft1"]:
            call("DELETE", f"/rooms/{room}", status=204)
        list(builders.map(save, range(12)))
        start_game("small")
        call("POST", f"{server.small_game}/close", status=201)


def new_games(rooms):
    return (("POST", f"/rooms/{room}/games", {"team": "t" * 200}) for room in rooms for _ in range(1000))


def games_stop_starting_before_they_stop_closing():
    with full_server("results", {"big0": 200, "big1": 200, "tiny": 1}) as server:
        games = [start_game(room) for room in ["big0", "big1"] for _ in range(900)]
        closes = (("POST", f"{game}/close") for game in games)
        in_turn = (request for pair in zip(closes, new_games(["small", "tiny"])) for request in pair)
        message = send_until_refused(in_turn)
        assert "new game" in message and "builder" in message, message

        for _ in range(20):
            call(*next(closes), status=201)
        message = send_until_refused(closes)
        assert "game's result" in message and "builder" in message, message

        # The game that was refused is still in play, and has no result.
        kept = len(games) - len(list(closes)) - 1
        call("GET", games[kept])
        assert sum(call("GET", f"/rooms/{room}/stats")["games"] for room in ["big0", "big1"]) == kept

        call("GET", f"{server.wide_game}/hints")
        call("PUT", f"{server.wide_game}/solved/{PUZZLES[0]}")
        server.delete_the_largest_room()


SYMBOL = "é" + "\u0301" * 498
LARGE_TYPE = {
    "needs": {"cards": {"kind": "card"}},
    "answer": {
        "symbols": SYMBOL, "min_length": 1, "max_length": 1, "spelled_by": "cards",
        "cipher": {f"{i:032}": SYMBOL for i in range(256)},
    },
}


def a_type_is_refused_once_rooms_are():
    with full_server("type") as server:
        # The server frees some memory once it's idle, which mustn't let the type in.
        for delay in [0, 2]:
            time.sleep(delay)
            message = send_until_refused([("PUT", "/puzzle-types/large", LARGE_TYPE)])
            assert "type" in message and "builder" in message, message

        assert [found["name"] for found in call("GET", "/puzzle-types")["items"]] == ["bare", "vault"]
        call("GET", f"{server.wide_game}/hints")
        call("POST", f"{server.wide_game}/hints/{PUZZLES[0]}")
        call("PUT", f"{server.wide_game}/solved/{PUZZLES[0]}")
        call("DELETE", "/rooms/draft0", status=204)


def games_are_refused_while_the_largest_room_can_be_played():
    rooms = {f"tiny{i}": 1 for i in range(200)}
    with full_server("games", rooms) as server, ThreadPoolExecutor(8) as hosts:
        for message in hosts.map(send_until_refused, [new_games(list(rooms)[i::8]) for i in range(8)]):
            assert "game" in message, message
        call("POST", f"{server.small_game}/close", status=201)
        call("GET", f"{server.wide_game}/hints")
        call("PUT", f"{server.wide_game}/solved/{PUZZLES[0]}")

        server.stop()
        server.start()
        log_in()
        call("GET", f"{server.wide_game}/hints")
        call("DELETE", "/rooms/draft0", status=204)


def with_new_keys(requests):
    """A key is stored with its reply, so this fills memory in far fewer requests."""
    for request in requests:
        headers["idempotency-key"] = uuid.uuid4().hex
        yield request


def staff_can_free_space_after_everything_is_refused():
    with full_server("everything", {"big0": 200, "big1": 200}) as server:
        played = [start_game("small") for _ in range(900)]
        closed = [start_game(room) for room in ["big0", "big1"] for _ in range(900)]
        send_until_refused(("PUT", f"/puzzle-types/large{i}", LARGE_TYPE) for i in range(900))
        send_until_refused(("POST", f"{game}/close") for game in closed)
        steps = [("POST", "hints"), ("PUT", "solved")]
        send_until_refused(with_new_keys(
            (method, f"{game}/{step}/{puzzle}")
            for game in played for puzzle in PUZZLES[:15] for method, step in steps
        ))
        del headers["idempotency-key"]

        log_in()
        call("GET", f"{server.wide_game}/hints")
        call("DELETE", "/rooms/draft0", status=204)

        server.stop()
        server.start()
        log_in()
        call("DELETE", "/rooms/draft1", status=204)
        server.delete_the_largest_room()


def a_draft_can_be_deleted_past_every_limit():
    """An earlier release could fill memory that far, and so can idempotency keys."""
    with full_server("overfull", memory="396M") as server:
        server.stop()
        server.start("256M")
        log_in()
        call("DELETE", "/rooms/draft0", status=204)


games_go_on_once_rooms_are_refused()
builders_who_save_at_once_leave_space_for_games()
games_stop_starting_before_they_stop_closing()
a_type_is_refused_once_rooms_are()
games_are_refused_while_the_largest_room_can_be_played()
staff_can_free_space_after_everything_is_refused()
a_draft_can_be_deleted_past_every_limit()
