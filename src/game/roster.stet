// Who is at the table, and what it's told as they come and go.
part of game

fn Game.seat(edit self, name: Str) -> Player fails JoinRefusal {
  claim if (old self).is_sound() { @is_sound() }
  claim if (old self).is_settled() and @phase is not :gathering { @is_settled() }
  claim identical(self, Game { ..old self, seating: @seating, mail: @mail })
  claim if fails { identical(self, old self) }
  claim if succeeds {
    @has_sent(old self, reader => if reader == result {
      [wording.welcome(name), @who_is_here()]
    } else if @is_kept_quiet(name) {
      []
    } else {
      ["{name} sits down."]
    })
  }

  player = @seating.join(name)
  @greet(player)
  @tell(player, @who_is_here())
  player
}

fn Game.greet(edit self, player: Player) {
  claim @sends(old self, reader => if reader == player {
    [wording.welcome(player.name)]
  } else if @is_kept_quiet(player.name) {
    []
  } else {
    ["{player.name} sits down."]
  })

  if @is_kept_quiet(player.name) { return @tell(player, wording.welcome(player.name)) }
  @tell_apart(player, wording.welcome(player.name), wording.sitting_down(player))
}

fn Game.unseat(edit self, player: Player) {
  claim if (old self).is_sound() { @is_sound() }
  claim if old @phase is :gathering and (old self).is_settled() { @is_settled() }

  @seating.leave(player)
  if edit @phase is :falling(round) { round.leave(player) }
  if edit @party is some(party) { party.leave(player) }
  if not @is_kept_quiet(player.name) { @tell_everyone(wording.departure(player)) }

  // While a star is lit this waits for the round to end, since the host may be the black hole.
  if @phase is not :falling(_) { @replace_absent_host() }
}

fn Game.wake(edit self, player: Player) {
  claim if (old self).is_sound() { @is_sound() }
  claim if not old @seating.is_away(player) { identical(self, old self) }
  claim every name: Text { @seating.has_name(name) == old @seating.has_name(name) }

  if @seating.is_away(player) {
    @seating.set_away(player, false)
    @tell_everyone(wording.coming_back(player))
  }
}

// Until its round ends, nobody hears of any coming or going under the black hole's name. Watchers
// who knew that it had left could hold off with no risk.
fn Game.is_kept_quiet(self, name: Str) -> Bool {
  @phase is :falling(round) and round.hole.name == name
}

fn Game.tell_if_gone(edit self, hole: Player) {
  if not @seating.has_name(hole.name) { @tell_everyone(wording.departure(hole)) }
}

fn Game.who_is_here(self) -> Text {
  names = if @phase is :falling(round) {
    @seating.labels_around(round.hole, round.ahead_of_hole)
  } else {
    @seating.labels()
  }

  var text = wording.roster(names)
  if @party is some(party) { text.add("\n{wording.code_and_host(party)}") }
  if @scores is some(scores) and scores.played > 0 { text.add("\n{wording.standings(scores)}") }
  text
}
