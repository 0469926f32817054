"""The rooms that the scripts share, with the longest names and texts that are allowed."""
from harness import call


def names(prefix, count):
    return [f"{prefix}{i}".rjust(64, "x") for i in range(count)]


PUZZLES, BOXES, CARDS, PRIZES = names("p", 200), names("b", 673), names("c", 63), names("r", 64)
PROSE = "w" * 1000
VAULT = {
    "needs": {"cards": {"kind": "card", "many": True}, "place": {"kind": "box"}},
    "reveals": {"prizes": {"kind": "card", "many": True}},
    "answer": {"symbols": "0123456789", "min_length": 1, "max_length": 100, "spelled_by": "cards"},
}


def puzzle(inside=None):
    return {
        "piece": "puzzle", "type": "vault", "inside": inside, "description": PROSE,
        "inputs": {"cards": CARDS, "place": BOXES[:1]}, "rewards": {"prizes": PRIZES},
        "answer": "7" * len(CARDS), "hints": [PROSE] * 10,
    }


def largest_room():
    """1,000 pieces. Each box is inside the next, which is the slowest order to explore them in."""
    pieces = {name: puzzle() for name in PUZZLES}
    for name, outer in zip(BOXES, BOXES[1:] + [None]):
        pieces[name] = {"piece": "container", "kind": "box", "inside": outer, "description": PROSE}
    for name in CARDS + PRIZES:
        pieces[name] = {"piece": "clue", "kind": "card", "fragment": "7", "description": PROSE}
    return pieces


def save_the_largest_room():
    call("PUT", "/puzzle-types/vault", VAULT, 201)
    call("POST", "/rooms", {"name": "largest", "pieces": largest_room()}, 201)


def play_the_largest_room():
    """Checks it, marks it ready and returns the path of a game where just PUZZLES[1] is solved."""
    assert len(call("GET", "/rooms/largest")["pieces"]) == 1000
    assert call("GET", "/rooms/largest/check")["problems"] == []
    assert call("GET", "/rooms/largest/flow")["most_at_once"] == 200
    call("PUT", "/rooms/largest/ready")

    game = "/rooms/largest/games/" + call("POST", "/rooms/largest/games", {"team": "Owls"}, 201)["id"]
    assert len(call("GET", f"{game}/hints")["hints"]) == 200
    call("POST", f"{game}/hints/{PUZZLES[2]}")
    call("PUT", f"{game}/solved/{PUZZLES[0]}")
    assert call("PUT", f"{game}/solved/{PUZZLES[1]}?ago=86400", status=409)["error"] == "too_early"
    call("PUT", f"{game}/solved/{PUZZLES[1]}?ago=0")
    call("DELETE", f"{game}/solved/{PUZZLES[0]}")
    return game


def open_bare_rooms(sizes):
    """Makes a room ready under each name, with that many puzzles, which wait for nothing."""
    call("PUT", "/puzzle-types/bare", {}, 201)
    for room, size in sizes.items():
        pieces = {name: {"piece": "puzzle", "type": "bare", "hints": ["Look up."]} for name in PUZZLES[:size]}
        call("POST", "/rooms", {"name": room, "pieces": pieces}, 201)
        call("PUT", f"/rooms/{room}/ready")


def delete_ready_room(room):
    call("DELETE", f"/rooms/{room}/ready")
    call("DELETE", f"/rooms/{room}", status=204)
