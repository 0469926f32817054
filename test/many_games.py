#!/usr/bin/env python3
"""Starts and closes games on a full server until they're refused."""
from concurrent.futures import ThreadPoolExecutor

from filling import full_server, new_games, send_until_refused
from harness import call, log_in, start_game
from rooms import PUZZLES


def games_stop_starting_before_they_stop_closing():
    with full_server("results", {"big0": 200, "big1": 200, "tiny": 1}) as server:
        games = [start_game(room) for room in ["big0", "big1"] for _ in range(900)]
        closes = (("POST", f"{game}/close") for game in games)
        in_turn = (request for pair in zip(closes, new_games(["small", "tiny"])) for request in pair)
        message = send_until_refused(in_turn)
        assert "new game" in message and "builder" in message, message

        for _ in range(20):
            call(*next(closes), status=201)
        message = send_until_refused(closes)
        assert "game's result" in message and "builder" in message, message

        # The game that was refused is still in play, and has no result.
        kept = len(games) - len(list(closes)) - 1
        call("GET", games[kept])
        assert sum(call("GET", f"/rooms/{room}/stats")["games"] for room in ["big0", "big1"]) == kept

        call("GET", f"{server.largest_game}/hints")
        call("PUT", f"{server.largest_game}/solved/{PUZZLES[0]}")
        server.delete_the_largest_room()


def games_are_refused_while_the_largest_room_can_be_played():
    rooms = {f"tiny{i}": 1 for i in range(200)}
    with full_server("games", rooms) as server, ThreadPoolExecutor(8) as hosts:
        for message in hosts.map(send_until_refused, [new_games(list(rooms)[i::8]) for i in range(8)]):
            assert "game" in message, message
        call("POST", f"{server.small_game}/close", status=201)
        call("GET", f"{server.largest_game}/hints")
        call("PUT", f"{server.largest_game}/solved/{PUZZLES[0]}")

        server.stop()
        server.start()
        log_in()
        call("GET", f"{server.largest_game}/hints")
        call("DELETE", "/rooms/draft0", status=204)


games_stop_starting_before_they_stop_closing()
games_are_refused_while_the_largest_room_can_be_played()
