// Each account has one role, which is saved as its rank (`user.role`). An export that takes `Staff`
// in place of `User` refuses anyone whose rank is below a clerk's.

// The gap in the ranks is for later roles, since a saved rank can't change its meaning.
pub table Role | rank: Int | label: Str {
  skipper      | 0         | "Skipper"
  clerk        | 1         | "Clerk"
  head_clerk   | 5         | "Head clerk"
}

pub fn with_rank(rank: Int) -> Role {
  Role.all.filter(role => role.rank <= rank).max_by(role => role.rank) else :skipper
}
