// Sending mail. It goes only to players who are seated, and waits in the Game until it's taken.
part of game

pub data Mail { to: Player, text: Text }

fn Game.tell(edit self, player: Player, text: Str) {
  claim @sends(old self, reader => if reader == player { [text] } else { [] })

  if @seating.has(player) { @mail.push(Mail { to: player, text }) }
}

fn Game.tell_everyone(edit self, text: Str) {
  claim @sends(old self, _ => [text])

  @mail.append(to_each(@seating.everyone(), _ => text))
}

// Tells a player one thing, and the rest of the table another.
fn Game.tell_apart(edit self, player: Player, own_text: Str, others_text: Str) {
  claim @sends(old self, reader => if reader == player { [own_text] } else { [others_text] })

  @mail.append(to_each(@seating.everyone(), reader => if reader == player {
    own_text
  } else {
    others_text
  }))
}

// One piece of mail for each of the players.
fn to_each(players: [Player], text_for: fn(Player) -> Text) -> List<Mail> {
  proved require every player in players { players.count_of(player) == 1 }
  claim every reader: Player {
    sent_to(reader, result) == if players.has(reader) { [text_for(reader)] } else { [] }
  }

  players.map(player => Mail { to: player, text: text_for(player) })
}
