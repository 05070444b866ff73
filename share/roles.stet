// Each account has one role, which is saved as its rank (`user.role`).

pub table Role | title: Str | summary: Str {
  viewer       | "Viewer"   | "Reads the register, and changes nothing."
  marketer     | "Marketer" | "Writes, publishes and corrects sentences."
  engineer     | "Engineer" | "Keeps the features, and their states on each plan."
  admin        | "Admin"    | "Does both jobs, and keeps the plans and the people."
}

// A higher rank doesn't include a lower one's work. The gap is for roles that are added later,
// since a saved rank can't change its meaning.
pub table Role.rank(self) -> Int {
  :viewer   => 0
  :marketer => 1
  :engineer => 2
  :admin    => 5
}

pub table with_rank(rank: Int) -> Role {
  1    => :marketer
  2    => :engineer
  5    => :admin
  else => :viewer
}

claim every role: Role { with_rank(role.rank()) == role }

// The parts of the register that someone may be in charge of.
pub type Duty = sentences | features | plans

pub table Role.keeps(self, duty: Duty) -> Bool {
  :admin    | _          => true
  :marketer | :sentences => true
  :engineer | :features  => true
  _         | _          => false
}

claim not Role.marketer.keeps(:features)
claim every duty: Duty { not Role.viewer.keeps(duty) }

// Nobody but an admin can both make a promise and decide whether it's kept.
claim every role: Role {
  role is :admin or not (role.keeps(:sentences) and (role.keeps(:features) or role.keeps(:plans)))
}
