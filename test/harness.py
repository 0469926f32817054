"""Ways to start and call the built server.

A script is run in an empty folder, with the program's path in PROGRAM and a free port in PORT.
"""
import http.client
import json
import os
import subprocess
import time
from contextlib import contextmanager

OWNER = {"name": "olga", "password": "a long password"}
headers = {"content-type": "application/json"}


class Server:
    """Its settings are environment variables, and one that's None is unset."""

    def __init__(self, settings):
        self.settings = {"OWNER_NAME": OWNER["name"], "OWNER_PASSWORD": OWNER["password"]} | settings
        self.start()

    def start(self):
        env = {name: value for name, value in (dict(os.environ) | self.settings).items() if value is not None}
        self.process = subprocess.Popen([os.environ["PROGRAM"]], env=env, stdout=subprocess.PIPE)
        assert self.process.stdout.readline(), "the server didn't start"

    def kill(self):
        self.process.kill()
        self.process.wait()

    def kill_and_restart(self, **changed_settings):
        self.kill()
        self.settings |= changed_settings
        self.start()


@contextmanager
def serving(**settings):
    """Runs a server until the block ends, with its owner logged in."""
    server = Server(settings)
    try:
        log_in()
        yield server
    finally:
        server.kill()


def encode(value):
    return json.dumps(value, separators=(",", ":"))


def send(method, path, body=None):
    connection = http.client.HTTPConnection("127.0.0.1", int(os.environ["PORT"]), timeout=60)
    began = time.monotonic()
    connection.request(method, path, None if body is None else encode(body), headers)
    response = connection.getresponse()
    text = response.read()
    connection.close()
    print(f"{time.monotonic() - began:6.3f} s  {method} {path[:90]}")
    return response.status, text


def call(method, path, body=None, status=200):
    answered, text = send(method, path, body)
    assert answered == status, (method, path, answered, text[:500])
    return json.loads(text) if text else None


def log_in():
    headers.pop("authorization", None)
    headers["authorization"] = "Bearer " + call("POST", "/login", OWNER)["token"]


def start_game(room):
    return f"/rooms/{room}/games/" + call("POST", f"/rooms/{room}/games", {"team": "t" * 200}, 201)["id"]
