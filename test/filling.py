"""A built server whose memory is full, for the scripts that check what staff can then do."""
import json
from contextlib import contextmanager

from harness import call, log_in, send, start, start_game
from rooms import largest_room, open_bare_rooms, save_the_largest_room


def send_until_refused(requests):
    """Returns the message of the first that's refused, which has to be for lack of space."""
    for request in requests:
        status, text = send(*request)
        if status >= 300:
            refusal = json.loads(text)
            assert (status, refusal["error"]) == (507, "no_space"), (request[:2], status, refusal)
            return refusal["message"]
    raise AssertionError("none was refused")


class FullServer:
    """It has a game in a room of 15 puzzles and one in the largest room, and no space for a draft."""

    def __init__(self, folder, memory):
        self.folder = folder
        self.start(memory)

    def start(self, memory="256M"):
        self.process = start(DATA=self.folder, STET_MEMORY=memory)

    def stop(self):
        self.process.kill()
        self.process.wait()

    def fill(self, rooms):
        log_in()
        save_the_largest_room()
        call("PUT", "/rooms/largest/ready")
        open_bare_rooms({"small": 15} | rooms)
        self.small_game, self.largest_game = start_game("small"), start_game("largest")
        send_until_refused(("POST", "/rooms", {"name": f"draft{i}", "pieces": largest_room()}) for i in range(100))

    def delete_the_largest_room(self):
        call("DELETE", self.largest_game, status=204)
        call("DELETE", "/rooms/largest/ready")
        call("DELETE", "/rooms/largest", status=204)


@contextmanager
def full_server(folder, rooms={}, memory="256M"):
    """`rooms` has the name and size of any other ready rooms, which are saved before the drafts."""
    server = FullServer(folder, memory)
    try:
        server.fill(rooms)
        yield server
    finally:
        server.stop()


def new_games(rooms):
    return (("POST", f"/rooms/{room}/games", {"team": "t" * 200}) for room in rooms for _ in range(1000))
