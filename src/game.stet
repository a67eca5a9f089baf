// The grocer's assistant, and what she can do. This module knows nothing about the screen.
import ./calendar { Time }
import ./streets { Cell, Direction }

pub type Game { pub readonly now: Time, pub readonly at: Cell }

pub fn Game.new() -> Game { Game { now: 0, at: streets.shop_door } }

// Walking into a wall takes no time.
pub fn Game.walk(edit self, direction: Direction) {
  next = @at.toward(direction)
  if @now == calendar.delivery or not next.is_open() { return }
  @at = next
  @now += 1
}
