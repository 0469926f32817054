#!/usr/bin/env python3
"""Drives the built server, with real sockets and files.

It's run in an empty folder, with the program's path in PROGRAM and a free port in PORT.
"""
import http.client
import json
import os
import subprocess

OWNER = {"name": "olga", "password": "a long password"}
headers = {"content-type": "application/json"}


def start():
    settings = {"OWNER_NAME": OWNER["name"], "OWNER_PASSWORD": OWNER["password"]}
    server = subprocess.Popen([os.environ["PROGRAM"]], env=os.environ | settings, stdout=subprocess.PIPE)
    assert server.stdout.readline(), "the server didn't start"
    return server


def call(method, path, body=None, status=200):
    connection = http.client.HTTPConnection("127.0.0.1", int(os.environ["PORT"]), timeout=60)
    connection.request(method, path, None if body is None else json.dumps(body), headers)
    response = connection.getresponse()
    text = response.read()
    connection.close()
    assert response.status == status, (method, path, response.status, text[:500])
    return json.loads(text) if text else None


server = start()
try:
    headers["authorization"] = "Bearer " + call("POST", "/login", OWNER)["token"]
    call("PUT", "/puzzle-types/latch", {}, 201)

    # The type is really on the disk.
    server.kill()
    server.wait()
    server = start()
    call("PUT", "/puzzle-types/latch", {}, 200)

    server.terminate()
    assert server.wait(10) == 0, "the server didn't stop cleanly"
finally:
    server.kill()
