// The score of one game, which is a fixed number of rounds. Points go by name, so a player who
// drops and comes back still has theirs.
import ./player { Player }

const min_players_for_one_lap = 5

pub type Scores {
  pub readonly rounds: Size,
  pub readonly played: Size = 0,
  points: Map<Text, Int> = Map(),
}

// A game is long enough for everyone to write once, or twice at a small table.
pub fn Scores.new(players: Size) -> Scores {
  Scores { rounds: if players >= min_players_for_one_lap { players } else { 2 * players } }
}

pub fn Scores.is_final(self) -> Bool { @played >= @rounds }

pub fn Scores.add_round(edit self, payouts: [(Player, Int)]) {
  @played += 1
  for (player, points) in payouts { @points.get_or_insert(player.name, 0) += points }
}

// Everyone who has played in this game, best first.
pub fn Scores.standings(self) -> List<(Text, Int)> {
  @points.map((name, points) => (name, points)).sorted_by(((name, points)) => (-points, name))
}

// Nobody wins with no points.
pub fn Scores.leaders(self) -> List<Text> {
  best = @points.values().max() else return []
  @standings().filter(((_, points)) => points == best and best > 0).map(((name, _)) => name)
}
