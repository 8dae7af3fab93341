// Why a path may be one that no run can take.
//
// Past its limits, the walk lets one path stand for several. That hides no fault, but it may add
// one, so each path carries what it has lost. A report has a note for each of its caveats.
pub data Caveats {
  has_merged_aliases: Bool = false,  // It stands for paths on which the object has different names.
  has_forgotten_flag: Bool = false,  // It has read a flag whose value was forgotten.
}

pub fn Caveats.is_empty(self) -> Bool { not @has_merged_aliases and not @has_forgotten_flag }

pub fn Caveats.has_all(self, other: Caveats) -> Bool { @union(other) == self }

pub fn Caveats.union(self, other: Caveats) -> Caveats {
  Caveats {
    has_merged_aliases: @has_merged_aliases or other.has_merged_aliases,
    has_forgotten_flag: @has_forgotten_flag or other.has_forgotten_flag,
  }
}
