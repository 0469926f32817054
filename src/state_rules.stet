// The rules that every change to the tables has to pass.
part of state

pub State is saved_state.Stored {
  keeps_members = true

  // This runs after every change. If a rule is broken, nothing is saved.
  fn rules(before: State, after: State, edit tx: Tx) {
    // A new table won't compile until it's listed here.
    State { types: _, rooms: _, games: _, results: _ } = after
    guard_roles(before, after, edit tx)
    guard_quotas(before, after, edit tx)

    // These are also proved for every route, including any that's added later.
    are_sound = tx.keeps_rule("a ready room has no problems", ready_rooms_are_sound(before, after))
    proved require are_sound

    kept_pieces = tx.keeps_rule("a ready room keeps its pieces", keeps_pieces(before, after))
    proved require kept_pieces

    kept_types = tx.keeps_rule("a ready room keeps its puzzle types", keeps_types(before, after))
    proved require kept_types

    are_whole = tx.keeps_rule("a mark stands for a whole symbol", ciphers_are_whole(before, after))
    proved require are_whole

    kept_results = tx.keeps_rule("a kept result never changes", keeps_results(before, after))
    proved require kept_results

    end_games = tx.keeps_rule("a new result ends its game", results_end_games(before, after))
    proved require end_games

    have_rooms =
      tx.keeps_rule("a deleted room leaves no results", results_have_rooms(before, after))
    proved require have_rooms

    // `keeps_rule` asks for a proof from any rows at all. This rule's proof is below, since it
    // needs to know that the rule held before: a route that edits a game doesn't ask if its room is
    // ready.
    stay_ready = played_rooms_are_ready(before, after)
    tx.guard_rule("only a ready room has games", stay_ready)

    // These never run. Only tests skip them, and package.stet keeps routes from doing so.
    if not tx.skips_proof {
      proved require if before.plays_only_ready_rooms() {
        stay_ready and after.plays_only_ready_rooms()
      }

      proved require rooms_stay_sound(before, after)
      proved require editions_follow_pieces(before, after)
      proved require games_follow_play(before, after)
    }
  }
}

fn guard_roles(before: State, after: State, edit tx: Tx) {
  by_lead = after.types.all_changes(before.types, (_, _, _) => tx.role >= Role.lead.rank)
  tx.guard_rule("only a lead designer changes a puzzle type", by_lead)

  by_builder = after.rooms.all_changes(before.rooms, (_, _, _) => tx.role >= Role.builder.rank)
  tx.guard_rule("only a builder changes a room", by_builder)

  by_host = after.games.all_changes(before.games, (_, _, _) => tx.role >= Role.host.rank)
  tx.guard_rule("only a host changes a game", by_host)

  by_staff = after.results.all_changes(before.results, ((room, _), _, saved) => {
    // Closing a game adds a result, and in a full room it also drops the oldest. Any other removal
    // leaves the room short of full.
    is_dropped_for_newer = saved is none and after.results.count_under(room) == max_results
    is_closing = saved is not none or is_dropped_for_newer
    tx.role >= if is_closing { Role.host.rank } else { Role.builder.rank }
  })

  tx.guard_rule("only a host closes a game, and only a builder deletes a result", by_staff)
}

// A request that breaks a rule with a message gets 409, so routes needn't test those.
fn guard_quotas(before: State, after: State, edit tx: Tx) {
  tx.guard_rule(
    "there are at most 1,000 puzzle types",
    after.types.size() <= 1_000,
    message: "There are too many puzzle types.",
  )

  tx.guard_rule(
    "there are at most 1,000 rooms",
    after.rooms.size() <= 1_000,
    message: "There are too many rooms.",
  )

  within_limits = after.rooms.all_changes(before.rooms, (_, _, saved) => {
    room = saved else return true
    design.is_within_limits(room.design)
  })

  tx.guard_rule(
    "a room isn't too large",
    within_limits,
    message: "A room can have at most 1,000 pieces, of which 200 can be puzzles.",
  )

  tx.guard_rule(
    "a room has at most 1,000 games",
    after.games.all_changes(
      before.games,
      ((room, _), _, _) => after.games.count_under(room) <= 1_000,
    ),
    message: "The room has too many games. End some of them.",
  )

  // This needs no message, since `close_game` drops the oldest result to stay within it.
  tx.guard_rule(
    "a room has at most 2,000 results",
    after.results.all_changes(
      before.results,
      ((room, _), _, _) => after.results.count_under(room) <= max_results,
    ),
  )
}

fn ready_rooms_are_sound(before: State, after: State) -> Bool {
  after.rooms.all_changes(before.rooms, (_, _, saved) => {
    room = saved else return true
    not room.is_ready or inspection.problems(room.design, after.types_for(room.design)).is_empty()
  })
}

fn keeps_pieces(before: State, after: State) -> Bool {
  after.rooms.all_changes(before.rooms, (_, earlier, saved) => {
    room = earlier else return true
    not room.is_ready or saved is some(edited) and edited.design == room.design
  })
}

fn keeps_types(before: State, after: State) -> Bool {
  after.types.all_changes(before.types, (name, earlier, saved) => {
    definition = earlier else return true
    not after.has_ready_room_with(name) or saved is some(edited) and definition.works_like(edited)
  })
}

fn ciphers_are_whole(before: State, after: State) -> Bool {
  after.types.all_changes(before.types, (_, _, saved) => {
    definition = saved else return true
    definition.has_whole_symbols()
  })
}

fn keeps_results(before: State, after: State) -> Bool {
  after.results.all_changes(before.results, (_, earlier, saved) => earlier is none or saved is none)
}

// It's also kept under that game's room, and that room's edition.
fn results_end_games(before: State, after: State) -> Bool {
  after.results.all_changes(before.results, ((room, _), earlier, saved) => {
    kept = saved else return true
    earlier is not none
      or (before.games.has((room, kept.id))
        and not after.games.has((room, kept.id))
        and before.rooms.read(room, played => played.edition) == kept.edition)
  })
}

// Otherwise they'd count for the next room to have its name.
fn results_have_rooms(before: State, after: State) -> Bool {
  after.rooms.all_changes(before.rooms, (room, _, saved) => {
    saved is not none or after.results.count_under(room) == 0
  })
}

fn played_rooms_are_ready(before: State, after: State) -> Bool {
  after.games.all_changes(before.games, ((room, _), _, _) => after.is_ready_if_played(room))
    and after.rooms.all_changes(before.rooms, (room, _, _) => after.is_ready_if_played(room))
}

fn State.is_ready_if_played(self, name: Str) -> Bool {
  not @has_games(name) or @rooms.read(name, room => room.is_ready) == true
}
