// Passing it on. She can send someone who is set right to a friend with a message, which is the
// retraction. This chooses the friend and delivers it, and errands.stet does the walking.
part of town

// Sends someone who is set right off with the retraction, and returns who it's for. Any earlier
// message of theirs is dropped, even if there's nobody to tell now.
pub fn Town.send_message(edit self, messenger: Person) -> Person? {
  proved require @rumor.belief(messenger) == :set_right

  claim (old self).is_next_to_tell(messenger, result)
  claim if result is some(friend) {
    @message_for(messenger) == friend or @rumor.belief(friend) == :set_right
  } else {
    @message_for(messenger) is none and @rumor == old @rumor
  }

  claim @has_spoken_up(messenger)

  friend = @nearest_believing_friend(messenger)
  @errands.send_message(messenger, friend)
  @deliver_message(messenger)
  proof talk_keeps_forecast(old self, self)
  friend
}

// The retraction passes only between friends, so a nearer believer who isn't one is passed over.
fn Town.nearest_believing_friend(self, person: Person) -> Person? {
  claim @is_next_to_tell(person, result)

  believers = @rumor.friendships.friends_of(person).filter(friend => @rumor.believes(friend))
  believers.min_by(friend => (@position(friend).distance(@position(person)), Int(friend)))
}

// This comes before the gossip in each tick, so gossip never finds a messenger by their friend.
fn Town.deliver_messages(edit self) {
  claim every person: Person { @has_spoken_up(person) }

  for at, person in Person.all {
    invariant @unfolds_from(old self) and @keeps_messages(old self)
    invariant every other: Person { Int(other) >= at or @has_spoken_up(other) }

    @deliver_message(person)
  }
}

// A messenger speaks up as soon as their friend is near, even if either has just been chatting.
fn Town.deliver_message(edit self, messenger: Person) {
  claim @has_spoken_up(messenger)

  friend = @errands.walker(messenger).message_for else return
  if @position(friend).distance(@position(messenger)) <= streets.talking_distance {
    @chat(messenger, friend)
  }
}

pub spec fn Town.message_for(self, person: Person) -> Person? {
  @errands.walker(person).message_for
}

spec fn Town.could_be_sent_to(self, messenger: Person, other: Person) -> Bool {
  @rumor.friendships.joins(messenger, other) and @rumor.believes(other)
}

// Whether this is the nearest friend who believes it, and the first by name of those who are.
pub spec fn Town.is_next_to_tell(self, messenger: Person, friend: Person?) -> Bool {
  chosen = friend else return every other: Person { not @could_be_sent_to(messenger, other) }
  steps = streets.steps_apart(@position(messenger), @position(chosen))
  @could_be_sent_to(messenger, chosen) and every other: Person {
    if @could_be_sent_to(messenger, other) {
      spec other_steps = streets.steps_apart(@position(messenger), @position(other))
      steps < other_steps or (steps == other_steps and Int(chosen) <= Int(other))
    }
  }
}

// Whether each message is still carried, unless its friend has been set right, and none is new.
spec fn Town.keeps_messages(self, earlier: Town) -> Bool {
  every person: Person, friend: Person {
    (@message_for(person) == friend)
      == (earlier.message_for(person) == friend and @rumor.belief(friend) != :set_right)
  }
}

// Whether this person has no message for a friend who is already within two steps.
spec fn Town.has_spoken_up(self, person: Person) -> Bool {
  if @message_for(person) is some(friend) { not @are_together(person, friend) }
}
