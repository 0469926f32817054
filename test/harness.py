"""Ways to start and call the built server."""
import http.client
import json
import os
import subprocess
import time

OWNER = {"name": "olga", "password": "a long password"}
headers = {"content-type": "application/json"}


def start(**settings):
    settings = {"OWNER_NAME": OWNER["name"], "OWNER_PASSWORD": OWNER["password"]} | settings
    env = {name: value for name, value in (dict(os.environ) | settings).items() if value is not None}
    server = subprocess.Popen([os.environ["PROGRAM"]], env=env, stdout=subprocess.PIPE)
    assert server.stdout.readline(), "the server didn't start"
    return server


def encode(value):
    return json.dumps(value, separators=(",", ":"))


def send(method, path, body=None):
    connection = http.client.HTTPConnection("127.0.0.1", int(os.environ["PORT"]), timeout=60)
    began = time.monotonic()
    connection.request(method, path, None if body is None else encode(body), headers)
    response = connection.getresponse()
    text = response.read()
    connection.close()
    print(f"{time.monotonic() - began:6.3f} s  {method} {path[:90]}")
    return response.status, text


def call(method, path, body=None, status=200):
    answered, text = send(method, path, body)
    assert answered == status, (method, path, answered, text[:500])
    return json.loads(text) if text else None


def log_in():
    headers.pop("authorization", None)
    headers["authorization"] = "Bearer " + call("POST", "/login", OWNER)["token"]


def start_game(room):
    return f"/rooms/{room}/games/" + call("POST", f"/rooms/{room}/games", {"team": "t" * 200}, 201)["id"]
