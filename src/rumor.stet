// What each person believes about the sugar, and how they came to. Beliefs change only through this
// module's methods.
import ./calendar { Time }
import ./friendships { Friendships }
import ./people { Person, population }

pub table Belief | label: Str  | is_afraid: Bool {
  unaware        | "unaware"   | false
  worried        | "worried"   | true
  frantic        | "frantic"   | true
  reassured      | "reassured" | false  // but can be frightened again
  set_right      | "set right" | false  // by the retraction, for good
}

pub spec fn Belief.fear(self) -> Int {
  match self {
    :unaware | :reassured | :set_right => 0
    :worried => 1
    :frantic => 2
  }
}

// What can frighten someone without another townsperson's help.
pub type Sign = thin_shelves | short_ledger | your_question

pub type Source =
  | misreading  // what the original teller saw
  | told_by(Person)
  | basket_of(Person)
  | sign(Sign)

// The townsperson that the rumor came from, if there was one.
pub fn Source.person(self) -> Person? {
  match self {
    :told_by(person) | :basket_of(person) => person
    :misreading | :sign(_) => none
  }
}

// One occasion on which somebody came to believe the rumor.
pub data Hearing { who: Person, source: Source, at: Time }

// What somebody saw or was asked, which set them talking. The misreading began the town's story.
pub type Beginning = misreading | basket_of(Person) | sign(Sign)

// What somebody has to tell. Whoever was there at its beginning has it with no retellings.
pub data Tale { beginning: Beginning, retellings: Size = 0 }

// Somebody's learning that the rumor was taken back. Only the original teller has no `from`.
pub data Retraction { who: Person, from: Person?, at: Time }

pub type Rumor {
  pub readonly friendships: Friendships,
  pub readonly original_teller: Person,
  beliefs: [Belief; population],
  pub readonly hearings: List<Hearing>,
  pub readonly retractions: List<Retraction> = [],
}
  // Nobody believes the rumor without having heard it or seen evidence.
  claim every person: Person {
    if @beliefs[Int(person)].is_afraid {
      any hearing in @hearings { hearing.who == person }
    }
  }
  // Whoever passed it on had it earlier, so following the sources never leads in a circle.
  claim every i in 0..@hearings.size {
    if @hearings[i].source.person() is some(giver) {
      any j in 0..i { @hearings[j].who == giver }
    }
  }
  // It began with the original teller, and only they thought of it alone.
  claim @hearings.first() == Hearing { who: @original_teller, source: :misreading, at: 0 }
  claim every hearing in @hearings {
    hearing.source != :misreading or hearing.who == @original_teller
  }
  // It's told only between friends.
  claim every hearing in @hearings {
    if hearing.source is :told_by(teller) { @friendships.joins(teller, hearing.who) }
  }
  // People are set right by the retraction and by nothing else, and then they stay so.
  claim every person: Person {
    (@beliefs[Int(person)] == :set_right)
      == any retraction in @retractions { retraction.who == person }
  }
  claim @retractions.all_distinct(retraction => retraction.who)
  // The retraction starts with the original teller, and passes from friend to friend.
  claim every i in 0..@retractions.size {
    match @retractions[i].from {
      none => @retractions[i].who == @original_teller
      some(friend) => @friendships.joins(friend, @retractions[i].who)
        and any j in 0..i { @retractions[j].who == friend }
    }
  }
  claim every person: Person {
    if @beliefs[Int(person)] == :set_right { @beliefs[Int(@original_teller)] == :set_right }
  }
  // Each time that somebody comes to believe it is recorded, and no record is changed or lost.
  claim every method { @follows(old self) }
  // Only a fright is recorded.
  claim every method except [frighten] { @hearings == old @hearings }
  // Nobody's fear grows without a source, even from worried to frantic.
  claim every method except [frighten] {
    every person: Person { @belief(person).fear() <= (old self).belief(person).fear() }
  }

pub spec fn Rumor.follows(self, earlier: Rumor) -> Bool {
  @original_teller == earlier.original_teller
    and earlier.hearings.is_prefix_of(@hearings)
    and earlier.retractions.is_prefix_of(@retractions)
    and every person: Person {
      if @believes(person) and not earlier.believes(person) {
        any i in earlier.hearings.size..@hearings.size { @hearings[i].who == person }
      }
    }
}

pub fn Rumor.new(take friendships: Friendships, original_teller: Person) -> Rumor {
  claim every person: Person { result.believes(person) == (person == original_teller) }
  claim result.hearings.size == 1 and result.retractions.is_empty()
  claim result.friendships == old friendships and result.original_teller == original_teller

  var beliefs = [Belief.unaware; population]
  beliefs[Int(original_teller)] = :worried
  hearings: List<Hearing> = [Hearing { who: original_teller, source: :misreading, at: 0 }]
  Rumor { friendships, original_teller, beliefs, hearings }
}

pub fn Rumor.belief(self, person: Person) -> Belief { @beliefs[Int(person)] }

pub fn Rumor.believes(self, person: Person) -> Bool {
  claim result == (@belief(person).fear() > 0)

  @belief(person).is_afraid
}

pub fn Rumor.believer_count(self) -> Int {
  claim (result == 0) == every person: Person { not @believes(person) }

  Person.all.count(person => @believes(person))
}

// Whether nobody believed it at that earlier time, and nobody has come to since.
pub spec fn Rumor.is_calm_since(self, earlier: Rumor) -> Bool {
  @hearings.size == earlier.hearings.size and every person: Person { not earlier.believes(person) }
}

// How this person first came to believe the rumor, if they ever have.
pub fn Rumor.first_hearing(self, person: Person) -> Hearing? {
  claim (result is none) == every hearing in @hearings { hearing.who != person }
  claim if result is some(first) { first.who == person and @hearings.has(first) }
  claim if result is some(first) { first == @hearings[@rank(person)] }

  @hearings.first_where(hearing => hearing.who == person)
}

// How many hearings came before this person's first.
spec fn Rumor.rank(self, person: Person) -> Int {
  claim 0 <= result <= @hearings.size
  claim every i in 0..result { @hearings[i].who != person }
  claim result == @hearings.size or @hearings[result].who == person

  @hearings.find_where(hearing => hearing.who == person) else @hearings.size
}

// Where she ends up if she asks this person, and then whoever they name, and so on.
spec fn Rumor.end_of_trail(self, person: Person) -> Person {
  decreases @rank(person)

  first = @first_hearing(person) else return person
  giver = first.source.person() else return person
  @end_of_trail(giver)
}

// From anyone who has ever believed it, the trail leads to the original teller, unless it begins
// with a fright that the shop itself gave.
pub proof fn trail_has_an_end(rumor: Rumor, person: Person) {
  require rumor.first_hearing(person) is not none

  spec last_asked = rumor.end_of_trail(person)
  claim last_asked == rumor.original_teller
    or rumor.first_hearing(last_asked)?.source is some(:sign(_))

  decreases rumor.rank(person)

  if rumor.first_hearing(person) is some(first) and first.source.person() is some(giver) {
    trail_has_an_end(rumor, giver)
  }
}

// The tale that first reached this person, which is the one that they pass on. A basket carries no
// words, so whoever sees one begins a new tale.
pub fn Rumor.tale_of(self, person: Person) -> Tale? {
  claim terminates
  claim (result is none) == (@first_hearing(person) is none)
  claim if result is some(tale) { @has_reached(person, tale.beginning, tale.retellings) }

  decreases @rank(person)

  first = try @first_hearing(person)
  match first.source {
    :misreading => Tale { beginning: :misreading }
    :basket_of(owner) => Tale { beginning: :basket_of(owner) }
    :sign(sign) => Tale { beginning: :sign(sign) }
    :told_by(teller) => {
      heard = try @tale_of(teller)
      Tale { ..heard, retellings: heard.retellings + 1 }
    }
  }
}

// Whether the records have a chain of this many tellings, from that beginning to this person.
spec fn Rumor.has_reached(self, person: Person, beginning: Beginning, tellings: Int) -> Bool {
  decreases tellings

  any hearing in @hearings {
    hearing.who == person and match hearing.source {
      :told_by(teller) => tellings > 0 and @has_reached(teller, beginning, tellings - 1)
      :misreading => tellings == 0 and beginning == :misreading
      :basket_of(owner) => tellings == 0 and beginning == :basket_of(owner)
      :sign(sign) => tellings == 0 and beginning == :sign(sign)
    }
  }
}

// Whether the rumor could reach `who` from this source.
pub fn Rumor.can_reach(self, who: Person, source: Source) -> Bool {
  if @belief(who) == :set_right { return false }
  match source {
    :misreading => false
    :told_by(teller) => @believes(teller) and @friendships.joins(teller, who)
    // A basket can still be full after its owner has calmed down.
    :basket_of(owner) => @hearings.any(hearing => hearing.who == owner)
    :sign(_) => true
  }
}

// Makes a calm person worried, or a worried one frantic, if the source can reach them.
pub fn Rumor.frighten(edit self, who: Person, source: Source, now: Time) {
  claim every other: Person { other == who or @belief(other) == (old self).belief(other) }
  claim if (old self).can_reach(who, source) { @believes(who) } else { self == old self }
  claim @belief(who).fear() <= (old self).belief(who).fear() + 1

  // Nobody catches it by word of mouth from someone who doesn't believe it.
  claim if source is :told_by(teller) and not (old self).believes(teller) { self == old self }

  // A new believer is recorded with the source that convinced them, and nothing else is.
  claim @hearings
    == if @believes(who) and not (old self).believes(who) {
      old @hearings + [Hearing { who, source, at: now }]
    } else {
      old @hearings
    }

  if not @can_reach(who, source) { return }
  match @belief(who) {
    :unaware | :reassured => {
      @hearings.push(Hearing { who, source, at: now })
      @beliefs[Int(who)] = :worried
    }
    :worried => @beliefs[Int(who)] = :frantic
    :frantic | :set_right => {}
  }
}

// Makes a frantic person merely worried, or a worried one reassured.
pub fn Rumor.calm(edit self, who: Person) {
  claim every other: Person { other == who or @belief(other) == (old self).belief(other) }
  claim @believes(who) == ((old self).belief(who) == :frantic)

  match @belief(who) {
    :frantic => @beliefs[Int(who)] = :worried
    :worried => @beliefs[Int(who)] = :reassured
    :unaware | :reassured | :set_right => {}
  }
}

pub fn Rumor.is_retracted(self) -> Bool { @belief(@original_teller) == :set_right }

// The original teller takes it back.
pub fn Rumor.retract(edit self, now: Time) {
  claim @is_retracted()

  if @is_retracted() { return }
  @retractions.push(Retraction { who: @original_teller, from: none, at: now })
  @beliefs[Int(@original_teller)] = :set_right
}

// Sets `who` right, if `from` is a friend who knows of the retraction.
pub fn Rumor.pass_retraction(edit self, from: Person, who: Person, now: Time) {
  claim if (old self).belief(from) == :set_right and @friendships.joins(from, who) {
    @belief(who) == :set_right
  }

  if @belief(from) != :set_right or @belief(who) == :set_right { return }
  if not @friendships.joins(from, who) { return }
  @retractions.push(Retraction { who, from, at: now })
  @beliefs[Int(who)] = :set_right
}
