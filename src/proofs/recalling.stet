// Proves that LAST costs nothing, and that its answer stays as it was. Nothing here runs.
part of game

// LAST sends its player one answer, and that's all that it does, unless they were away.
pub proof fn last_only_answers(game: Game, player: Player) {
  require game.is_settled(), game.seating.has(player), not game.seating.is_away(player)

  claim if game.after(:types(player, :last)) returns later {
    identical(later, Game { ..game, mail: later.mail })
      and later.mail == game.mail + [Mail { to: player, text: game.recap(player) }]
  }
}

// Until another round finishes, nothing that happens changes what LAST tells a player who stays.
pub proof fn recap_stays_the_same(game: Game, event: Event, reader: Player) {
  require game.is_settled()

  claim if game.after(event) returns later and later.seating.has(reader) {
    (game.phase is :falling(_) and later.phase is not :falling(_))
      or later.recap(reader) == game.recap(reader)
  }
}
