// Random numbers that a seed repeats. These are 32-bit, which is quick in a browser.
import shading

pub type Dice { state: u32 }

pub fn Dice.new(seed: u32) -> Dice { Dice { state: seed *% 2_654_435_761 } }

// A number that's at least 0 and less than 1.
pub fn Dice.roll(edit self) -> F32 {
  @state = @state +% 1
  shading.random(@state)
}

pub fn Dice.between(edit self, low: F32, high: F32) -> F32 { shading.mix(low, high, @roll()) }

pub fn Dice.below(edit self, count: Size) -> Size {
  require count > 0
  claim result < count

  (@roll() * F32(count)).to_int_clamped(0, count - 1)
}

pub fn Dice.pick(edit self, choices: [Size]) -> Size {
  claim choices.has(result)

  choices[@below(choices.size)]
}
