import ./english { english }
import ./language { Language }

pub data Options {
  language: Language = english,

  // The plural of each noun, for when an "and" group shares it. Nouns match by exact spelling.
  plurals: Map<Text, Text> = Map(),

  // Names that are never split or altered, wherever they appear with exactly this spelling.
  protected_names: List<Text> = [],

  // Whether neighbors share words that their group can't, as in "red and white wine, and tea".
  gathers_runs: Bool = false,

  // Whether the text gets a capital first letter, as in "The red and blue teams".
  starts_sentence: Bool = false,
}
