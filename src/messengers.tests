// Goes through the town by name, and keeps the first of the nearest that it finds.
fn Town.who_should_be_told(self, messenger: Person, among_friends: Bool) -> Person? {
  here = @position(messenger)
  for steps in 0..streets.width + streets.height {
    for other in Person.all.sorted_by(person => person.title) {
      is_known = not among_friends or @rumor.friendships.joins(messenger, other)
      if is_known and @rumor.believes(other) and here.distance(@position(other)) == steps {
        return other
      }
    }
  }

  none
}

test "someone is sent to their nearest friend who believes it, and ties go by name" {
  set_time_limit(120s)
  var seen = Set<Text>()
  for seed in 1..=10 {
    var town = Town.new(seed, Week { number: 4, left: 8 })
    town.retract()
    while town.ending() is none {
      for messenger in Person.all.filter(person => town.rumor.belief(person) == :set_right) {
        var tried = copy town
        chosen = tried.send_message(messenger)
        expect chosen == town.who_should_be_told(messenger, among_friends: true)
        if chosen != town.who_should_be_told(messenger, among_friends: false) {
          seen.add(if chosen is none { "only strangers" } else { "a nearer stranger" })
        }

        friend = chosen else continue
        steps = town.position(friend).distance(town.position(messenger))
        expect (tried.rumor.belief(friend) == :set_right) == (steps <= 2)
        if steps <= 2 { seen.add("told at once") }
        if town.rumor.friendships.friends_of(messenger).any(other => {
          other != friend
            and town.rumor.believes(other)
            and town.position(other).distance(town.position(messenger)) == steps
        }) {
          seen.add("a tie")
        }
      }

      for _ in 0..7 { town.tick() }
    }
  }

  expect seen == Set.of(["only strangers", "a nearer stranger", "told at once", "a tie"])
}

// Says why a message was dropped in the last tick, if it was.
fn Town.end_of_message(self, messenger: Person, friend: Person, before: Town) -> Text? {
  if calendar.time_of_day(@now) == 0 { return "nightfall" }
  is_near = @position(messenger).distance(@position(friend)) <= 2
  told = @rumor.retractions.first_where(retraction => retraction.who == friend) else {
    expect not is_near
    return none
  }

  expect told.at == @now
  if told.from != messenger { return "told by another" }
  expect is_near
    and @chats.has(Chat { speaker: messenger, listener: friend, topic: :retraction, began: @now })
  if not before.rumor.believes(friend) { return "told though calm" }
  if before.has_just_chatted(friend) { "told though chatting" } else { "told" }
}

test "a message is carried until the friend is told or night falls, and everybody still shops" {
  set_time_limit(120s)
  var endings = Set<Text>()
  for seed in 1..=40 {
    var town = Town.new(seed, Week { number: 1 + seed % 4, left: 8 }), rng = random.new(seed)
    var sent = Map<Person, Person>()
    town.retract()
    while town.ending() is none {
      if rng.chance(0.3) { town.meddle(edit rng) }
      asked = Person.all[rng.below(population)]
      if town.rumor.belief(asked) == :set_right {
        _ = sent.swap_remove(asked)
        if town.send_message(asked) is some(friend) { sent[asked] = friend }
        sent.retain((_, friend) => town.rumor.belief(friend) != :set_right)
      }

      before = copy town
      town.tick()
      for messenger, friend in copy sent {
        endings.add(town.end_of_message(messenger, friend, before) else continue)
        _ = sent.swap_remove(messenger)
      }

      for person in Person.all {
        expect town.errands.walker(person).message_for == sent.get(person)
        expect calendar.time_of_day(town.now) > 0 or before.errands.walker(person).has_shopped()
      }
    }
  }

  expect endings
    == Set.of(["told", "told though calm", "told though chatting", "told by another", "nightfall"])
}
