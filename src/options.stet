import ./english { english }
import ./language { Language }

pub data Options {
  language: Language = english,

  // Names that are never split, wherever they appear with exactly this spelling.
  protected_names: List<Text> = [],
}
