// How news gets about: friends chat, passers-by glance into baskets, and shoppers eye the shelves.
part of town

// No building is thin enough to be talked or seen through at this distance.
pub const talking_distance = 2

// A chat keeps two people standing for a few ticks, and then they have nothing to say for a while.
const chat_ticks = 3
const ticks_between_chats = 12

// The chance in each tick that someone notices a heavy basket beside them.
const glance_chance = 0.2

pub type Topic = small_talk | rumor

pub data Chat { speaker: Person, listener: Person, topic: Topic, began: Time }

// The chance in each tick of starting a chat with a friend who is near.
table chat_chance(nature: Nature) -> F64 {
  :chatty                                       => 0.3
  :steady or :nervous or :discreet or :stubborn => 0.12
}

// The chance that a word or a sight adds to someone's fear.
table fright_chance(belief: Belief, nature: Nature) -> F64 {
  :unaware   | :nervous => 1.0
  :unaware   | _        => 0.7
  :reassured | :nervous => 0.6
  :reassured | _        => 0.3
  :worried   | :nervous => 0.4
  :worried   | _        => 0.08
  :frantic   | _        => 0.0
}

pub fn Town.ongoing_chats(self) -> List<Chat> {
  @chats.filter(chat => @now < chat.began + chat_ticks)
}

fn Town.gossip(edit self) {
  now = @now
  @chats.retain(chat => now < chat.began + ticks_between_chats)
  for person in Person.all {
    for other in @people_near(@position(person), talking_distance) {
      if other == person { continue }
      @maybe_chat(person, other)
      @maybe_glance(person, other)
    }
  }
}

fn Town.maybe_chat(edit self, speaker: Person, listener: Person) {
  if not @rumor.friendships.joins(speaker, listener) { return }
  if @has_just_chatted(speaker) or @has_just_chatted(listener) { return }
  if not @rng.chance(chat_chance(speaker.nature)) { return }

  topic: Topic = if @rumor.believes(speaker) { :rumor } else { :small_talk }
  @chats.push(Chat { speaker, listener, topic, began: @now })
  for person in [speaker, listener] { @errands.hold(person, @now + chat_ticks) }
  match topic {
    :rumor => @maybe_frighten(listener, :told_by(speaker))
    :small_talk => {}
  }
}

fn Town.has_just_chatted(self, person: Person) -> Bool {
  @chats.any(chat => chat.speaker == person or chat.listener == person)
}

// A basket is evidence if it has more than the usual one bag, but only at the first look.
fn Town.maybe_glance(edit self, onlooker: Person, owner: Person) {
  if @basket(owner) < 2 or not @rng.chance(glance_chance) { return }
  if @glances.add((onlooker, owner)) { @maybe_frighten(onlooker, :basket_of(owner)) }
}

// Shelves look thin if they have under half a bag a household for each day that's left.
fn Town.eye_shelves(edit self, shopper: Person) {
  days_left = calendar.shopping_days - calendar.day(@now)
  if @sugar.for_sale() < days_left * population / 2 {
    @maybe_frighten(shopper, :sign(:thin_shelves))
  }
}

fn Town.maybe_frighten(edit self, who: Person, source: Source) {
  if @rng.chance(fright_chance(@rumor.belief(who), who.nature)) {
    @rumor.frighten(who, source, @now)
  }
}
