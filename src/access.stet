// Who may see and do what. State's tables are private, so queries and mutations get their rows from
// these functions.
part of state

// ## Reading
// Everyone on the team may read the whole register. Each of these takes a User, which only a
// sign-in can make, so an export that's open to visitors has nothing to pass for one.

pub fn State.all_plans(self, _user: User) -> List<(Text, Plan)> { @plans.all().to_list() }
