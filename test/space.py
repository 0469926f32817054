#!/usr/bin/env python3
"""Fills the built server's memory, and checks what staff can still do."""
import json
from contextlib import contextmanager

from harness import PUZZLES, build_the_widest_room, call, largest_room, log_in, send, start, start_game


def ready_room(name, size):
    pieces = {puzzle: {"piece": "puzzle", "type": "bare", "hints": ["Look up."]} for puzzle in PUZZLES[:size]}
    call("POST", "/rooms", {"name": name, "pieces": pieces}, 201)
    call("PUT", f"/rooms/{name}/ready")


def send_until_refused(requests):
    """Returns the message of the first that's refused, which has to be for lack of space."""
    for request in requests:
        status, text = send(*request)
        if status >= 300:
            refusal = json.loads(text)
            assert (status, refusal["error"]) == (507, "no_space"), (request[:2], status, refusal)
            return refusal["message"]
    raise AssertionError("none was refused")


class FullServer:
    """It has a game in a room of 15 puzzles and one in the largest room, and no space for a draft."""

    def __init__(self, folder):
        self.folder = folder
        self.start()

    def start(self):
        self.process = start(DATA=self.folder, STET_MEMORY="256M")

    def fill(self, rooms):
        log_in()
        build_the_widest_room()
        call("PUT", "/rooms/wide/ready")
        call("PUT", "/puzzle-types/bare", {}, 201)
        for name, size in ({"small": 15} | rooms).items():
            ready_room(name, size)
        self.small_game, self.wide_game = start_game("small"), start_game("wide")
        send_until_refused(("POST", "/rooms", {"name": f"draft{i}", "pieces": largest_room()}) for i in range(100))


@contextmanager
def full_server(folder, rooms={}):
    """`rooms` has the name and size of any other ready rooms, which are saved before the drafts."""
    server = FullServer(folder)
    try:
        server.fill(rooms)
        yield server
    finally:
        server.process.kill()
        server.process.wait()


def games_go_on_once_rooms_are_refused():
    with full_server("rooms") as server:
        call("POST", f"{server.small_game}/close", status=201)
        for _ in range(100):
            game = start_game("small")
            for puzzle in PUZZLES[:15]:
                call("PUT", f"{game}/solved/{puzzle}")
            call("POST", f"{game}/close", status=201)
        assert call("GET", "/rooms/small/stats")["games"] == 101


games_go_on_once_rooms_are_refused()
