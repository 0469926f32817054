// Where teams stall in one edition of a room.
import json { Json }
import ./game_result { GameResult }
import ./names { Name }
import ./room { Edition }

pub data Statistics { edition: Edition, games: Int, escaped: Int, puzzles: List<PuzzleStatistics> }
pub Statistics is Json

pub data PuzzleStatistics { puzzle: Name, reached: Int, solved: Int, hints: Int, usual: Int? }
pub PuzzleStatistics is Json { writes_null = true }

// The results of one edition all have the same puzzles in the same order.
pub fn of(edition: Edition, results: [Frozen<GameResult>]) -> Statistics {
  puzzle_count = results.first()?.puzzles.size else 0
  Statistics {
    edition,
    games: results.size,
    escaped: results.count(kept => kept.outcome is :escaped),
    puzzles: List.filled_by(puzzle_count, at => of_puzzle(results, at)),
  }
}

// It leaves out the puzzles that nobody has solved.
pub fn Statistics.usual_seconds(self) -> Map<Name, Int> {
  Map.of_pairs(@puzzles.filter_map(counts => (counts.puzzle, try counts.usual)))
}

fn of_puzzle(results: [Frozen<GameResult>], at: Int) -> PuzzleStatistics {
  times = results.filter_map(kept => if kept.puzzles[at].solved {
    kept.puzzles[at].seconds
  } else {
    none
  })

  PuzzleStatistics {
    puzzle: results[0].puzzles[at].puzzle,
    reached: results.count(kept => kept.puzzles[at].seconds is not none),
    solved: results.count(kept => kept.puzzles[at].solved),
    hints: results.sum(kept => kept.puzzles[at].hints),
    usual: lower_median(times),
  }
}

fn lower_median(times: [Int]) -> Int? {
  if times.is_empty() { none } else { times.sorted()[(times.size - 1) / 2] }
}

test lower_median {
  []            => none
  [7]           => 7
  [200, 120]    => 120
  [300, 40, 90] => 90
  [9, 1, 9, 5]  => 5
}
