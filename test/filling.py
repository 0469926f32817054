"""Ways to fill the built server's memory, for the scripts that check what staff can then do."""
import json

from harness import call, send, start_game
from rooms import largest_room, open_bare_rooms, save_the_largest_room


def send_until_refused(requests, then=None):
    """Returns the message of the first that's refused, which has to be for lack of space.

    `then` is called with the reply to each one that's accepted.
    """
    for request in requests:
        status, text = send(*request)
        if status >= 300:
            refusal = json.loads(text)
            assert (status, refusal["error"]) == (507, "no_space"), (request[:2], status, refusal)
            return refusal["message"]
        if then:
            then(json.loads(text))
    raise AssertionError("none was refused")


def fill_with_drafts(ready_rooms={}):
    """Starts a game in the room `small` and one in `largest`, and then saves drafts until one is refused.

    `ready_rooms` has the name and size of any other rooms to make ready first. Returns the games' paths.
    """
    save_the_largest_room()
    call("PUT", "/rooms/largest/ready")
    open_bare_rooms({"small": 15} | ready_rooms)
    games = start_game("small"), start_game("largest")
    send_until_refused(new_rooms([f"draft{i}" for i in range(100)], largest_room()))
    return games


def new_rooms(rooms, pieces):
    return (("POST", "/rooms", {"name": room, "pieces": pieces}) for room in rooms)


def new_games(rooms, count=1000):
    return (("POST", f"/rooms/{room}/games", {"team": "t" * 200}) for room in rooms for _ in range(count))
