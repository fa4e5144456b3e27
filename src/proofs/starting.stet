// Proves that a private table's host can't hold it up by being silent or gone. Nothing here runs.
part of game

// With three present, a table is playing, counting down or waiting. If it's waiting, a START from
// any two players begins the countdown, whoever the host is and whoever was ready before.
pub proof fn two_can_always_start(game: Game, one: Player, other: Player) {
  require game.is_settled(), game.phase is :waiting
  require game.seating.present().has(one), game.seating.present().has(other), one != other

  claim if game.after(:types(one, :start)) returns first
      and first.after(:types(other, :start)) returns second {
    second.countdown() == 6
  }

  start_counts(game, one)

  // If that one only made its player ready, this one is the second.
  if game.after(:types(one, :start)) returns first { start_counts(first, other) }
}

// A START leaves a countdown running, or else leaves its player as the one who is ready.
proof fn start_counts(game: Game, player: Player) {
  require game.is_settled(), game.phase is :waiting or game.countdown() == 6
  require game.seating.present().has(player)

  claim if game.after(:types(player, :start)) returns later {
    is_second = game.party?.status is some(:waiting(some(ready))) and ready != player
    later.seating == game.seating
      and if game.phase is :resting(_) or is_second {
        later.countdown() == 6
      } else {
        later.countdown() == 6
          or (later.phase is :waiting and later.party?.status == Status.waiting(player))
      }
  }

  seating.is_present_unless_away(game.seating, player)
}
