// Offering hints and giving them. results.tests has the offers that go by earlier teams' times.
import tasks
import server/scenarios
import ./helpers/games { Hosted, host_game }
import ./helpers/replies { refusal_in, rows }
import ./helpers/rooms { open_parlor, open_study }
import ./helpers/staff { hire, repeating, with_server }

with scenarios

test "hints fit a team's progress, and come in order" {
  with_server(() => {
    (_, hal) = open_parlor()
    game = host_game(hal, "Owls", "parlor")
    expect game.view_hints().json_at("hints")
      == `[{"puzzle":"dial","given":[],"next":"Look in the desk.","seconds":0,"usual":null}]`
    expect refusal_in(game.try_hint("door")) == "409 not_available"

    expect game.try_hint("dial").text_at("hint") == "Look in the desk."
    expect game.try_hint("dial").text_at("hint") == "Red first."
    expect refusal_in(game.try_hint("dial")) == "409 no_more_hints"
    expect game.view_hints().json_at("hints.0.next") == "null"

    game.solve("dial")
    expect game.view_hints().json_at("hints")
      == `[{"puzzle":"door","given":[],"next":"Try the key.","seconds":0,"usual":null}]`
    expect refusal_in(game.try_hint("dial")) == "409 not_available"

    // Another team's progress is its own, and a puzzle that's taken back takes its hints with it.
    other = host_game(hal, "Owls", "parlor")
    expect other.view_hints().text_at("hints.0.next") == "Look in the desk."
    game.take_back("dial")
    expect not game.view_hints().contains("Try the key.")
  })
}

test "a hint stays given while its puzzle is out of reach, and a puzzle may have none" {
  with_server(() => {
    (_, hal) = open_study()
    game = host_game(hal, "Owls")
    game.solve("a")
    expect game.try_hint("b").text_at("hint") == "b1"
    game.take_back("a")
    expect game.try_take_back("a").status() == 404
    expect refusal_in(game.try_hint("b")) == "409 not_available"

    game.solve("a")
    expect rows(game.view_hints(), "hints", "puzzle given next") == ["b [b1] b2", "side [] null"]
    expect refusal_in(game.try_hint("side")) == "409 no_more_hints"
    expect game.try_hint("box").status() == 404
  })
}

test "offers come most overdue first, and ties keep the room's order" {
  with_server(() => {
    (_, hal) = open_study()
    game = host_game(hal, "Owls")
    expect game.offers() == ["a 0 null", "side 0 null"]
    game.at(10).solve("a")
    expect game.at(25).offers() == ["side 25 null", "b 15 null"]
  })
}

test "whatever fails, hosts who give hints at once and retry don't skip or repeat one" {
  with_server(() => {
    (_, hal) = open_parlor()
    game = host_game(hal, "Owls", "parlor")
    by_each_host = [hal, hire("hana", :host)].map(host => Hosted { ..game, host: repeating(host) })
    _ = simulate(() => tasks.map_index(2, i => by_each_host[i].try_hint("dial")))

    hints = by_each_host.map(hosted => hosted.try_hint("dial").text_at("hint"))
    expect hints.sorted() == ["Look in the desk.", "Red first."]
    expect game.view_hints().int_at("hints.0.given.size") == 2
  })
}
