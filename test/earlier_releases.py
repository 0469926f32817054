#!/usr/bin/env python3
"""Opens data that earlier releases saved."""
import os
import shutil
import subprocess
import tempfile
import time
from datetime import datetime

from harness import call, log_in, serving

# From the last release that counted code points, and kept every owner. It has the owners olga and
# pia, the types `arrows` and `compass`, and the ready room `maze`, which has one game. The room's
# lock takes four arrows, but its answer is two.
CODE_POINT_DATA = "code-point-data.zip"

# From the last release that had no clocks or editions. It has the draft `attic`, and the ready room
# `study`, which has one game where `a` is solved.
UNTIMED_DATA = "untimed-data.zip"

# From the last release that timed games by the machine's clock alone. Its room `study` has two
# games where `a` was solved at 2. The second was paused at 3.
MACHINE_TIMED_DATA = "machine-timed-data.zip"


def unpack(archive):
    """Returns a new folder with the archive's files."""
    folder = tempfile.mkdtemp(dir=os.getcwd())
    shutil.unpack_archive(os.path.join(os.path.dirname(__file__), archive), folder)
    return folder


def roles():
    return {member["name"]: member["role"] for member in call("GET", "/members")["items"]}


def expect_no_start(**settings):
    ended = subprocess.run([os.environ["PROGRAM"]], env=os.environ | settings, capture_output=True, timeout=60)
    assert ended.returncode == 2 and not ended.stdout and b"no OWNER_NAME" in ended.stderr, ended


def one_of_two_owners_stays_once_the_settings_name_them():
    folder = unpack(CODE_POINT_DATA)
    with serving(DATA=folder, OWNER_NAME=None) as server:
        assert roles() == {"olga": "owner", "pia": "owner"}
        server.kill_and_restart(OWNER_NAME="olga", OWNER_PASSWORD="a password that's ignored")
        log_in()
        assert roles() == {"olga": "owner", "pia": "guest"}

    expect_no_start(DATA=folder, OWNER_NAME="pia", OWNER_PASSWORD="a good password")
    expect_no_start(DATA=folder, OWNER_NAME="quinn", OWNER_PASSWORD="short")


def old_types_are_shown_as_they_were_saved():
    with serving(DATA=unpack(CODE_POINT_DATA)) as server:
        server.kill_and_restart()  # So that this reads the data as it was upgraded.

        arrows = {"symbols": "⬆️⬇️⬅️➡️", "min_length": 4, "max_length": 4, "spelled_by": "card"}
        rest = {"description": "", "needs": {"card": {"kind": "card", "many": False}}, "reveals": {}}
        compass = rest | {"answer": arrows | {"cipher": {"N": "\u2b06"}}}
        assert call("GET", "/puzzle-types/arrows") == rest | {"answer": arrows}
        assert call("GET", "/puzzle-types/compass") == compass
        call("PUT", "/puzzle-types/arrows", rest | {"answer": arrows, "description": "A lock"})
        call("PUT", "/puzzle-types/compass", compass, 400)


def a_ready_room_that_now_has_a_problem_can_be_played():
    with serving(DATA=unpack(CODE_POINT_DATA)) as server:
        server.kill_and_restart()  # So that this reads the data as it was upgraded.

        assert [found["problem"] for found in call("GET", "/rooms/maze/check")["problems"]] == ["wrong_shape"]
        call("PUT", "/rooms/maze/ready", status=409)
        assert call("GET", "/rooms/maze")["ready"]

        [old_game] = call("GET", "/rooms/maze/games")["items"]
        for played in [old_game, call("POST", "/rooms/maze/games", {"team": "Foxes"}, 201)]:
            game = "/rooms/maze/games/" + played["id"]
            call("POST", f"{game}/hints/lock")
            assert call("PUT", f"{game}/solved/lock")["finished"]
            call("DELETE", game, status=204)

        call("DELETE", "/rooms/maze/ready")
        assert call("PUT", "/rooms/maze/ready", status=409)["error"] == "has_problems"


def a_game_that_has_no_clock_can_be_played():
    with serving(DATA=unpack(UNTIMED_DATA)):
        [old_game] = call("GET", "/rooms/study/games")["items"]
        game = "/rooms/study/games/" + old_game["id"]
        shown = call("GET", game)
        assert [shown[name] for name in ["time_limit", "elapsed", "remaining", "paused"]] == [None, None, None, False]
        offers = call("GET", f"{game}/hints")["hints"]
        assert [(offer["puzzle"], offer["seconds"]) for offer in offers] == [("b", None), ("side", None)]
        for method, rest in [("PUT", "paused"), ("DELETE", "paused"), ("POST", "close"), ("PUT", "solved/side?ago=0")]:
            assert call(method, f"{game}/{rest}", status=409)["error"] == "untimed"
        assert call("GET", game) == shown

        assert call("POST", f"{game}/hints/b")["hint"] == "b1"
        call("PUT", f"{game}/solved/b")
        assert call("PUT", f"{game}/solved/side")["finished"]
        call("DELETE", game, status=204)


def an_old_ready_room_is_edition_1_and_a_draft_is_0():
    with serving(DATA=unpack(UNTIMED_DATA)):
        [old_game] = call("GET", "/rooms/study/games")["items"]
        call("DELETE", "/rooms/study/games/" + old_game["id"], status=204)

        assert {room["name"]: room["edition"] for room in call("GET", "/rooms")["items"]} == {"attic": 0, "study": 1}
        call("DELETE", "/rooms/study/ready")
        for room in ["attic", "study"]:
            assert call("PUT", f"/rooms/{room}/ready")["edition"] == 1


def games_that_were_timed_by_the_machine_keep_their_times():
    with serving(DATA=unpack(MACHINE_TIMED_DATA)):
        games = call("GET", "/rooms/study/games")["items"]
        started = datetime.strptime(games[0]["started"], "%Y-%m-%dT%H:%M:%S.%f%z").timestamp()
        least = max(time.time() - started - 1, 2)
        running, paused = [call("POST", f"/rooms/study/games/{game['id']}/close", status=201) for game in games]
        assert least <= running["elapsed"] <= least + 60 and paused["elapsed"] == 3
        assert [result["puzzles"][0]["seconds"] for result in [running, paused]] == [2, 2]


one_of_two_owners_stays_once_the_settings_name_them()
old_types_are_shown_as_they_were_saved()
a_ready_room_that_now_has_a_problem_can_be_played()
a_game_that_has_no_clock_can_be_played()
an_old_ready_room_is_edition_1_and_a_draft_is_0()
games_that_were_timed_by_the_machine_keep_their_times()
