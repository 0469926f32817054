"""A built server whose memory is full, for the scripts that check what staff can then do."""
import json
from contextlib import contextmanager

from harness import PUZZLES, build_the_widest_room, call, largest_room, log_in, send, start, start_game


def ready_room(name, size):
    pieces = {puzzle: {"piece": "puzzle", "type": "bare", "hints": ["Look up."]} for puzzle in PUZZLES[:size]}
    call("POST", "/rooms", {"name": name, "pieces": pieces}, 201)
    call("PUT", f"/rooms/{name}/ready")


def send_until_refused(requests):
    """Returns the message of the first that's refused, which has to be for lack of space."""
    for request in requests:
        status, text = send(*request)
        if status >= 300:
            refusal = json.loads(text)
            assert (status, refusal["error"]) == (507, "no_space"), (request[:2], status, refusal)
            return refusal["message"]
    raise AssertionError("none was refused")


class FullServer:
    """It has a game in a room of 15 puzzles and one in the largest room, and no space for a draft."""

    def __init__(self, folder, memory):
        self.folder = folder
        self.start(memory)

    def start(self, memory="256M"):
        self.process = start(DATA=self.folder, STET_MEMORY=memory)

    def stop(self):
        self.process.kill()
        self.process.wait()

    def fill(self, rooms):
        log_in()
        build_the_widest_room()
        call("PUT", "/rooms/wide/ready")
        call("PUT", "/puzzle-types/bare", {}, 201)
        for name, size in ({"small": 15} | rooms).items():
            ready_room(name, size)
        self.small_game, self.wide_game = start_game("small"), start_game("wide")
        send_until_refused(("POST", "/rooms", {"name": f"draft{i}", "pieces": largest_room()}) for i in range(100))

    def delete_the_largest_room(self):
        call("DELETE", self.wide_game, status=204)
        call("DELETE", "/rooms/wide/ready")
        call("DELETE", "/rooms/wide", status=204)


@contextmanager
def full_server(folder, rooms={}, memory="256M"):
    """`rooms` has the name and size of any other ready rooms, which are saved before the drafts."""
    server = FullServer(folder, memory)
    try:
        server.fill(rooms)
        yield server
    finally:
        server.stop()


def new_games(rooms):
    return (("POST", f"/rooms/{room}/games", {"team": "t" * 200}) for room in rooms for _ in range(1000))
