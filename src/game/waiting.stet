// How time passes for her, and what she notices meanwhile.
part of game

// How far off she can overhear a chat.
const earshot = 3

// Stops early if the day or the game ends.
pub fn Game.wait(edit self, ticks: Int) { @pass_time(ticks, is_listening: true) }

// Whether there's nothing left for her to do but wait.
pub fn Game.is_quiet(self) -> Bool { @town.is_calm() and not @is_over() and not @has_sack() }

pub fn Game.wait_for_friday(edit self) {
  // If she's told that she can wait, she wins, with exactly the bags that she had to spare.
  claim if (old self).is_quiet() {
    @town.ending() == :delivered and @town.sugar.shelves == (old @town).bags_to_spare()
  }

  while @is_quiet() {
    invariant if (old self).is_quiet() { not @has_sack() }

    // The town stays as calm as it was, so only Friday can end the wait.
    invariant @town.unfolds_from(old @town)

    @wait(1)
  }
}

fn Game.pass_time(edit self, ticks: Int, is_listening: Bool) {
  claim if @has_sack() { (old self).has_sack() }
  claim if ticks == 1 and not (old self).is_over() { @town.now == old @town.now + 1 }

  if @is_over() { return }

  today = calendar.day(@town.now)
  for passed in 0..ticks {
    invariant @town.now == old @town.now + passed and not @is_over()

    had_sack = @has_sack()
    @town.tick()
    is_same_day = calendar.day(@town.now) == today
    if had_sack and not @has_sack() and is_same_day { @journal.push(:sack_sent_for) }
    if @town.ending() is some(ending) { return @journal.push(:week_ended(ending)) }
    if not is_same_day {
      @at = streets.shop_door
      return @journal.push(:day_began(today + 1))
    }

    if is_listening { @overhear() }
  }
}

fn Game.overhear(edit self) {
  for chat in @town.ongoing_chats() {
    is_near = @town.position(chat.speaker).distance(@at) <= earshot
    if is_near and chat.began == @town.now and chat.topic != :small_talk {
      @journal.push(:overheard(chat))
    }
  }
}
