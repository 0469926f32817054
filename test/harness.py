"""What the scripts share: ways to start and call the built server, and the largest room."""
import http.client
import json
import os
import subprocess
import time

OWNER = {"name": "olga", "password": "a long password"}
headers = {"content-type": "application/json"}


def start(**settings):
    settings = {"OWNER_NAME": OWNER["name"], "OWNER_PASSWORD": OWNER["password"]} | settings
    env = {name: value for name, value in (dict(os.environ) | settings).items() if value is not None}
    server = subprocess.Popen([os.environ["PROGRAM"]], env=env, stdout=subprocess.PIPE)
    assert server.stdout.readline(), "the server didn't start"
    return server


def encode(value):
    return json.dumps(value, separators=(",", ":"))


def send(method, path, body=None):
    connection = http.client.HTTPConnection("127.0.0.1", int(os.environ["PORT"]), timeout=60)
    began = time.monotonic()
    connection.request(method, path, None if body is None else encode(body), headers)
    response = connection.getresponse()
    text = response.read()
    connection.close()
    print(f"{time.monotonic() - began:6.3f} s  {method} {path[:90]}")
    return response.status, text


def call(method, path, body=None, status=200):
    answered, text = send(method, path, body)
    assert answered == status, (method, path, answered, text[:500])
    return json.loads(text) if text else None


def log_in():
    headers.pop("authorization", None)
    headers["authorization"] = "Bearer " + call("POST", "/login", OWNER)["token"]


def names(prefix, count):
    return [f"{prefix}{i}".rjust(64, "x") for i in range(count)]


PUZZLES, BOXES, CARDS, PRIZES = names("p", 200), names("b", 673), names("c", 63), names("r", 64)
PROSE = "w" * 1000
VAULT = {
    "needs": {"cards": {"kind": "card", "many": True}, "place": {"kind": "box"}},
    "reveals": {"prizes": {"kind": "card", "many": True}},
    "answer": {"symbols": "0123456789", "min_length": 1, "max_length": 100, "spelled_by": "cards"},
}


def puzzle(inside=None):
    return {
        "piece": "puzzle", "type": "vault", "inside": inside, "description": PROSE,
        "inputs": {"cards": CARDS, "place": BOXES[:1]}, "rewards": {"prizes": PRIZES},
        "answer": "7" * len(CARDS), "hints": [PROSE] * 10,
    }


def largest_room():
    """1,000 pieces. Each box is inside the next, which is the slowest order to explore them in."""
    pieces = {name: puzzle() for name in PUZZLES}
    for name, outer in zip(BOXES, BOXES[1:] + [None]):
        pieces[name] = {"piece": "container", "kind": "box", "inside": outer, "description": PROSE}
    for name in CARDS + PRIZES:
        pieces[name] = {"piece": "clue", "kind": "card", "fragment": "7", "description": PROSE}
    return pieces


def build_the_widest_room():
    call("PUT", "/puzzle-types/vault", VAULT, 201)
    call("POST", "/rooms", {"name": "wide", "pieces": largest_room()}, 201)
    call("PUT", "/rooms/wide/pieces/one-more", {"piece": "clue", "kind": "card"}, 409)
    call("PUT", f"/rooms/wide/pieces/{PUZZLES[0]}", puzzle())


def start_game(room):
    return f"/rooms/{room}/games/" + call("POST", f"/rooms/{room}/games", {"team": "t" * 200}, 201)["id"]
