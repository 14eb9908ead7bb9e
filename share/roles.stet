// Each account has one role, which is saved as its rank (`user.role`). No role includes another:
// someone who could both register files and mark officers away could choose who gets one.

// The gap is for roles that are added later, since a saved rank can't change its meaning.
pub table Role | rank: Int | title: Str {
  officer      | 0         | "Officer"
  clerk        | 1         | "Clerk"
  supervisor   | 5         | "Supervisor"
}

pub fn with_rank(rank: Int) -> Role {
  Role.all.filter(role => role.rank <= rank).max_by(role => role.rank) else :officer
}
