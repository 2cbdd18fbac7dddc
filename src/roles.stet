// Each account has one role, which is saved as its rank (`user.role`).

pub table Role | title: Str {
  reader       | "Reader"
  cataloger    | "Cataloger"
  officer      | "Rights officer"
  admin        | "Admin"
}

// The gap is for roles that are added later, since a saved rank can't change its meaning.
pub table Role.rank(self) -> Int {
  :reader    => 0
  :cataloger => 1
  :officer   => 2
  :admin     => 5
}

pub table with_rank(rank: Int) -> Role {
  1    => :cataloger
  2    => :officer
  5    => :admin
  else => :reader
}

// To catalog is to enter works, makers and ranges. To decide is to rule on ranges, on requests to
// take makers off, and on the term.
pub type Duty = read | catalog | decide

// An officer outranks a cataloger, but checks their work and doesn't do it.
pub table Role.may(self, duty: Duty) -> Bool {
  _                    | :read    => true
  :cataloger or :admin | :catalog => true
  :officer or :admin   | :decide  => true
  _                    | _        => false
}

// The rules and the mutations both go by these tables, so they wouldn't notice a mistake in one.
claim every role: Role {
  with_rank(role.rank()) == role
    and role.may(:catalog) == (role is :cataloger | :admin)
    and role.may(:decide) == (role is :officer | :admin)
}
