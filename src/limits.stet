// How much the walk keeps apart. Without these limits, each optional alias and each flag would
// double its work. Past them it merges paths, which hides no fault but may add one.
//
// The command always uses the defaults, which README.md gives. Tests pass smaller ones.
pub data Limits {
  // The sets of names that an object in one state may have at one node.
  aliasings: Int = 32,
  // The sets of parameters as which a helper may be given an object in one state. Different objects
  // and callers share these, so there's more room than for one object's aliases.
  parameter_sets: Int = 1024,
  // The combinations of the flags at one node, for each set of names, or in one call's arguments.
  combinations: Int = 64,
  // How often one object's trail may fork in the helpers that hand it down. See trails.stet.
  forks: Int = 32,
  // Until a walk has taken this many steps, it tries both values of every flag that a call shares.
  short_walk_steps: Int = 262_144,
  // After that, a call may try up to `combinations`. Trying too many flags at once counts as just
  // this many, since they're merged as they're tried.
  crowded_share_cost: Int = 16,
}
