// The town, which goes about its business one tick at a time.
import random { Rng }
import ./calendar { Time }
import ./errands { Errands }
import ./friendships { Friendships }
import ./people { Person }
import ./rumor { Rumor }
import ./streets { Cell }

// How many times the rumor has been passed on by Monday morning.
const early_tellings = 4

pub type Town {
  pub readonly now: Time,
  pub readonly rumor: Rumor,
  pub readonly errands: Errands,
  rng: Rng,
}

// The same seed always gives the same town. The last to have heard the rumor is at the counter.
pub fn Town.new(seed: Int) -> Town {
  var rng = random.new(seed), circle = copy Person.all[..]
  rng.shuffle(edit circle)

  var rumor = Rumor.new(Friendships.around(circle, edit rng), circle[0])
  for i in 0..early_tellings { rumor.frighten(circle[i + 1], :told_by(circle[i]), 0) }

  var errands = Errands.new(0, edit rng)
  errands.start_at_shop(circle[early_tellings])
  Town { now: 0, rumor, errands, rng }
}

pub fn Town.position(self, person: Person) -> Cell { @errands.walker(person).at }

pub fn Town.tick(edit self) {
  require @now < calendar.delivery

  @now += 1
  if @now % calendar.ticks_per_day == 0 {
    @errands = Errands.new(@now, edit @rng)
    return
  }

  for person in Person.all {
    _ = @errands.advance(person, @now, @rumor.friendships, edit @rng)
  }
}
