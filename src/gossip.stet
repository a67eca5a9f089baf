// How news gets about: friends chat, passers-by glance into baskets, and shoppers eye the shelves.
// A chat passes on the rumor or its retraction.
part of town

// A chat keeps two people standing for a few ticks, and then they have nothing to say for a while.
const chat_ticks = 3
const ticks_between_chats = 12

// The chance in each tick that someone notices a heavy basket beside them.
const glance_chance = 0.2

pub type Topic = small_talk | rumor | retraction

pub data Chat { speaker: Person, listener: Person, topic: Topic, began: Time }

// The chance in each tick of starting a chat with a friend who is near.
table chat_chance(nature: Nature) -> F64 {
  :chatty                                       => 0.3
  :steady or :nervous or :discreet or :stubborn => 0.12
}

// The chance that a word or a sight adds to someone's fear.
table fright_chance(belief: Belief, nature: Nature) -> F64 {
  :unaware               | :nervous => 1.0
  :unaware               | _        => 0.7
  :reassured             | :nervous => 0.6
  :reassured             | _        => 0.3
  :worried               | :nervous => 0.4
  :worried               | _        => 0.08
  :frantic or :set_right | _        => 0.0
}

table topic_between(speaker: Belief, listener: Belief) -> Topic {
  :set_right             | :set_right => :small_talk
  :set_right             | _          => :retraction
  :worried or :frantic   | _          => :rumor
  :unaware or :reassured | _          => :small_talk
}

pub fn Town.ongoing_chats(self) -> List<Chat> {
  @chats.filter(chat => @now < chat.began + chat_ticks)
}

fn Town.gossip(edit self) {
  now = @now
  @chats.retain(chat => now < chat.began + ticks_between_chats)
  for person in Person.all {
    @seek_untold_friend(person)
    for other in @people_near(@position(person), streets.talking_distance) {
      invariant @unfolds_from(old self) and @keeps_messages(old self)
      invariant @moods_move_on(old self) and @chats_share_retraction(old self)

      if other == person { continue }
      @maybe_chat(person, other)

      // Stating this between the two spares the prover from following both at once.
      prove @keeps_messages(old self)
      @maybe_glance(person, other)
    }
  }
}

// The original teller and the chatty go looking for friends who haven't heard the retraction, once
// their shopping is home. The rest just mention it to any that they meet.
fn Town.seek_untold_friend(edit self, person: Person) {
  if @rumor.belief(person) != :set_right or @basket(person) > 0 { return }
  if person != @rumor.original_teller and person.nature != :chatty { return }
  untold =
    @rumor.friendships.friends_of(person).filter(friend => @rumor.belief(friend) != :set_right)
  if untold.min_by(friend => @position(friend).distance(@position(person))) is some(friend) {
    @errands.call_on(person, friend, edit @rng)
  }
}

fn Town.maybe_chat(edit self, opener: Person, other: Person) {
  proved require @are_together(opener, other)

  if not @rumor.friendships.joins(opener, other) { return }
  if @has_just_chatted(opener) or @has_just_chatted(other) { return }

  // The chance is that of the opener having something to say, and with the retraction they always
  // have. It's drawn as usual if it's the other who has that, since they get a turn to open too.
  // Leaving that draw out would change all of the week's later luck.
  if @has_retraction_for(opener, other) or @rng.chance(chat_chance(opener.nature)) {
    @chat(opener, other)
  }
}

// The opener speaks, unless the other has the retraction for them, which always comes first.
fn Town.chat(edit self, opener: Person, other: Person) {
  proved require @are_together(opener, other) and @rumor.friendships.joins(opener, other)

  spec opener_knows = (old @rumor).belief(opener) == :set_right
  claim before Rumor.pass_retraction(_, from, who, at) {
    at == old @now and (from, who) == if opener_knows { (opener, other) } else { (other, opener) }
  }

  claim if (old self).message_for(opener) == other { @rumor.belief(other) == :set_right }

  (speaker, listener) = if @has_retraction_for(other, opener) {
    (other, opener)
  } else {
    (opener, other)
  }

  topic = topic_between(@rumor.belief(speaker), @rumor.belief(listener))
  @chats.push(Chat { speaker, listener, topic, began: @now })
  @errands.hold(speaker, @now + chat_ticks)
  @errands.hold(listener, @now + chat_ticks)
  match topic {
    :rumor => @maybe_frighten(listener, :told_by(speaker))
    :retraction => {
      @rumor.pass_retraction(speaker, listener, @now)
      @errands.drop_messages_for(listener)
    }
    :small_talk => {}
  }
}

fn Town.has_retraction_for(self, person: Person, other: Person) -> Bool {
  topic_between(@rumor.belief(person), @rumor.belief(other)) == :retraction
}

// Whether anybody who was set right then has set right everyone that they've chatted with since.
spec fn Town.chats_share_retraction(self, earlier: Town) -> Bool {
  every chat: Chat {
    spec one_knew = earlier.rumor.belief(chat.speaker) == :set_right
      or earlier.rumor.belief(chat.listener) == :set_right
    if one_knew and @chats.has(chat) and not earlier.chats.has(chat) {
      @rumor.belief(chat.speaker) == :set_right and @rumor.belief(chat.listener) == :set_right
    }
  }
}

fn Town.has_just_chatted(self, person: Person) -> Bool {
  @chats.any(chat => chat.speaker == person or chat.listener == person)
}

// A basket is evidence if it has more than the usual one bag, but only at the first look.
fn Town.maybe_glance(edit self, onlooker: Person, owner: Person) {
  proved require @are_together(onlooker, owner)

  if @basket(owner) < 2 or not @rng.chance(glance_chance) { return }
  if @glances.add((onlooker, owner)) { @maybe_frighten(onlooker, :basket_of(owner)) }
}

// Shelves look thin if they have under half a bag a household for each day that's left.
fn Town.eye_shelves(edit self, shopper: Person) {
  days_left = calendar.shopping_days - calendar.day(@now)
  if @sugar.on_show() < days_left * population / 2 {
    @maybe_frighten(shopper, :sign(:thin_shelves))
  }
}

spec fn Town.are_together(self, one: Person, other: Person) -> Bool {
  one != other and streets.are_within(2, @position(one), @position(other))
}

// Whether this person is really hearing the rumor from this source, or seeing it, right now.
spec fn Town.is_exposed(self, who: Person, source: Source) -> Bool {
  match source {
    :told_by(teller) => @are_together(teller, who)
      and @rumor.believes(teller)
      and @chats.has(Chat { speaker: teller, listener: who, topic: :rumor, began: @now })
    :basket_of(owner) => @are_together(who, owner) and @basket(owner) >= 2
    :sign(:thin_shelves) => @sugar.on_show() < 8 * (4 - calendar.day(@now))
    :sign(:short_ledger | :your_question) | :misreading => false
  }
}

// In a calm town, people think nothing of a basket or the shelves.
fn Town.maybe_frighten(edit self, who: Person, source: Source) {
  proved require @is_exposed(who, source)

  claim before Rumor.frighten(_, frightened, recorded, at) {
    frightened == who and recorded == source and at == old @now
  }

  // The chance is drawn even then, so that being calm doesn't change anyone's errands.
  if @rng.chance(fright_chance(@rumor.belief(who), who.nature)) and not @is_calm() {
    @rumor.frighten(who, source, @now)
  }
}
