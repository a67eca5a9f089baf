// The grocer's assistant, and what she can do. This module knows nothing about the screen.
import ./streets { Cell, Direction }
import ./town { Town }

pub type Game { pub readonly town: Town, pub readonly at: Cell }

pub fn Game.new(seed: Int) -> Game { Game { town: Town.new(seed), at: streets.shop_door } }

// Walking into a wall takes no time.
pub fn Game.walk(edit self, direction: Direction) {
  next = @at.toward(direction)
  if @town.ending() is not none or not next.is_open() { return }
  @at = next
  @town.tick()
}

pub fn Game.wait(edit self, ticks: Int) {
  for _ in 0..ticks { @town.tick() }
}
