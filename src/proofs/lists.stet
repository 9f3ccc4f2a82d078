// What the proofs need to know about the size of a list.

// A list in a running program has room for this many items, but one in a lemma may be of any size.
// A rule such as `any part: List<End>` is about the first kind, so a lemma that offers its own list
// as that one has to know that it fits. This puts no limit on a design.
pub const max_size = 1 << 48
