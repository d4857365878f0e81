// Who may do what. Everyone who's signed in may see every machine and visit.

// A role includes the ones above it here. server/members stores its rank.
pub table Role | rank: Int {
  engineer     | 0
  supervisor   | 1
  admin        | 2
}
