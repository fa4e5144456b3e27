// A private table's host, its START and its breaks. These change only the party, and the table's
// wait follows from that as it settles.
part of game

fn Game.needs_start(self) -> Bool { @party is some(party) and party.is_waiting() }

fn Game.start(edit self, player: Player) {
  claim if (old self).is_sound() { @spares_round_of(old self) }

  edit party = @party else return @tell(player, wording.only_private)
  if not party.is_waiting() { return @tell(player, wording.already_going) }
  if is_short(@seating) { return @tell(player, wording.too_few_to_start) }
  match party.start(player) {
    :begins => {}
    :now_ready => @tell_everyone(wording.ready(player))
    :already_ready => @tell(player, wording.waiting_for_start(party.host))
  }
}

fn Game.pause(edit self, player: Player) {
  claim if (old self).is_sound() { @spares_round_of(old self) }

  edit party = @party else return @tell(player, wording.only_private)
  if player.name != party.host { return @tell(player, wording.only_the_host) }
  if party.is_waiting() { return @tell(player, wording.already_waiting) }
  party.ask_for_break()
  if @phase is :writing(_) | :falling(_) { @tell(player, wording.break_to_come) }
}

fn Game.begin_due_break(edit self) {
  if edit @party is some(party) and party.begin_break() is some(caller) {
    @tell_everyone(wording.break_called(caller))
  }
}

fn Game.replace_absent_host(edit self) {
  claim if @party is some(party) and party.host != old @party?.host {
    party.host == @seating.longest_seated()?.name
  }

  edit party = @party else return
  if @seating.has_name(party.host) { return }
  heir = @seating.longest_seated() else return
  party.hand_over(heir)
  @tell_everyone(wording.new_host(heir))
}
