// The score of one game, which is a fixed number of rounds. Points go by name, so a player who
// drops and comes back still has theirs.
import ./player { Player }

const min_players_for_one_lap = 5

pub type Scores {
  pub readonly rounds: Size,
  pub readonly played: Size = 0,
  points: Map<Text, Int> = Map(),
}

// A game is long enough for everyone to write once, or twice at a small table.
pub fn Scores.new(players: Size) -> Scores {
  claim result.is_new()
  claim result.rounds == if players < 5 { 2 * players } else { players }

  Scores { rounds: if players >= min_players_for_one_lap { players } else { 2 * players } }
}

pub fn Scores.is_final(self) -> Bool { @played >= @rounds }

pub spec fn Scores.is_new(self) -> Bool { @played == 0 and @points.is_empty() }

spec fn Scores.total(self, name: Text) -> Int { @points.get(name) else 0 }

// Whether these are the earlier scores with one more round, in which each name won its payouts.
pub spec fn Scores.adds(self, before: Scores, payouts: [(Player, Int)]) -> Bool {
  @rounds == before.rounds
    and @played == before.played + 1
    and every name: Text { @total(name) == before.total(name) + won_by(name, payouts) }
}

spec fn won_by(name: Text, payouts: [(Player, Int)]) -> Int {
  payouts.sum(((player, points)) => if player.name == name { points } else { 0 })
}

pub fn Scores.add_round(edit self, payouts: [(Player, Int)]) {
  claim @adds(old self, payouts)

  @played += 1
  for (player, points) in payouts { @points.get_or_insert(player.name, 0) += points }
}

// Everyone who has played in this game, best first.
pub fn Scores.standings(self) -> List<(Text, Int)> {
  claim result.size == @points.size
  claim every name, points in @points { result.has((name, points)) }
  claim every standing in result { @points.get(standing.0) == standing.1 }
  claim every i in 1..result.size { result[i - 1].1 >= result[i].1 }

  @points.map((name, points) => (name, points)).sorted_by(((name, points)) => (-points, name))
}

// Nobody wins with no points.
pub fn Scores.leaders(self) -> List<Text> {
  claim every name: Text {
    result.has(name) == (@total(name) > 0 and every _, points in @points { points <= @total(name) })
  }

  best = @points.values().max() else return []
  @standings().filter(((_, points)) => points == best and best > 0).map(((name, _)) => name)
}
