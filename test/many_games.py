#!/usr/bin/env python3
"""Starts and closes games on a full server until they're refused."""
from concurrent.futures import ThreadPoolExecutor

from filling import fill_with_drafts, new_games, send_until_refused
from harness import call, log_in, serving, start_game
from rooms import PUZZLES, delete_ready_room


def games_stop_starting_before_they_stop_closing():
    with serving(DATA="results", STET_MEMORY="256M"):
        _, largest_game = fill_with_drafts({"big0": 200, "big1": 200, "tiny": 1})
        games = [start_game(room) for room in ["big0", "big1"] for _ in range(900)]
        closes = (("POST", f"{game}/close") for game in games)
        in_turn = (request for pair in zip(closes, new_games(["small", "tiny"])) for request in pair)
        message = send_until_refused(in_turn)
        assert "new game" in message and "builder" in message, message

        for _ in range(20):
            call(*next(closes), status=201)
        message = send_until_refused(closes)
        assert "game's result" in message and "builder" in message, message

        # The game that was refused is still in play, and has no result.
        kept = len(games) - len(list(closes)) - 1
        call("GET", games[kept])
        assert sum(call("GET", f"/rooms/{room}/stats")["games"] for room in ["big0", "big1"]) == kept

        call("GET", f"{largest_game}/hints")
        call("PUT", f"{largest_game}/solved/{PUZZLES[0]}")
        call("DELETE", largest_game, status=204)
        delete_ready_room("largest")


def games_are_refused_while_the_largest_room_can_be_played():
    rooms = {f"tiny{i}": 1 for i in range(200)}
    with serving(DATA="games", STET_MEMORY="256M") as server, ThreadPoolExecutor(8) as hosts:
        small_game, largest_game = fill_with_drafts(rooms)
        for message in hosts.map(send_until_refused, [new_games(list(rooms)[i::8]) for i in range(8)]):
            assert "game" in message, message
        call("POST", f"{small_game}/close", status=201)
        call("GET", f"{largest_game}/hints")
        call("PUT", f"{largest_game}/solved/{PUZZLES[0]}")

        server.kill_and_restart()
        log_in()
        call("GET", f"{largest_game}/hints")
        call("DELETE", "/rooms/draft0", status=204)


games_stop_starting_before_they_stop_closing()
games_are_refused_while_the_largest_room_can_be_played()
