// For the tests that choose their moves at random.
import random

pub fn one_of<T: Copy>(edit dice: random.Rng, choices: [T]) -> T {
  dice.choice(choices) else panic("there's nothing to choose from")
}
