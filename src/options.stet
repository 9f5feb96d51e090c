import ./english { english }
import ./language { Language }

pub data Options { language: Language = english }
