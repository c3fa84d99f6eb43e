// How the desk's lists and maps grow. A start loads the records whether or not they fit, so the
// memory that they take may depend on what they are, and not on how the desk came by them. Left to
// itself, a collection doubles whatever room it has, and a loaded one has less than it had before.

// Makes room for one more item, and no spare. The items are boxed because a list moves as it grows,
// and leaves a hole that counts against the limit until its neighbors have moved too. When that is
// depends on the order of the filings, and a restart changes the neighbors. Boxes stay put.
pub fn extend_by_one<T>(edit items: List<Box<T>>) { items.reserve_exact(1) }
