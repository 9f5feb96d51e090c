// Ways to choose a test's input.

import random { Rng }

pub fn pick(edit rng: Rng, choices: [Text]) -> Text { choices[rng.below(choices.size)] }

// Runs the test once for each way to write a number.
pub fn each_number() -> Text {
  if each(true, false) {
    return each("", "$", "€", "+", "-", "~", "≥") + each("7", "2.5", ".5", "1/2", "½", "٣", "3-4")
  }

  each("zero", "both", "nine", "twenty-one", "Ninety-Nine")
}
