// Who may do what. A server belongs to one land trust, and each role includes those before it.

// Anyone may join, and sees nothing while they're waiting. The store keeps each member's level, so
// don't renumber these.
pub table Role | level: Int {
  waiting      | 0
  steward      | 1
  staff        | 2
  admin        | 3
}
