// Who may see and do what. State's tables are private, so queries and mutations get their rows from
// these functions.
part of state

// ## Changing

// Every mutation of the register begins with this. `State.rules` stops one that forgets to.
pub fn permit(user: User, duty: Duty) {
  claim succeeds == roles.with_rank(user.role).keeps(duty)

  if not roles.with_rank(user.role).keeps(duty) { fail calls.forbidden(refusal(duty)) }
}

table refusal(duty: Duty) -> Str {
  :sentences => "Only marketers can write or publish sentences."
  :features  => "Only engineers can change features and their states."
  :plans     => "Only an admin can change the price plans."
}

// ## Reading
// Everyone on the team may read the whole register. Each of these takes a User, which only a
// sign-in can make, so an export that's open to visitors has nothing to pass for one.

pub fn State.all_plans(self, _user: User) -> List<(Text, Plan)> {
  claim is_permutation(result, @plan_rows())
  claim every i in 1..result.size { result[i - 1].1.position <= result[i].1.position }

  @plans.all().to_list().sorted_by(((_, plan)) => plan.position)
}

pub fn State.plan(self, _user: User, id: Str) -> Plan {
  @plans.get(id) else fail calls.not_found("That plan has been deleted.")
}

pub fn State.all_features(self, _user: User) -> List<(Text, Feature)> { @features.all().to_list() }

pub fn State.feature(self, _user: User, id: Str) -> Feature {
  @features.get(id) else fail calls.not_found("That feature has been deleted.")
}

pub fn State.status(self, _user: User, feature_id: Str, plan_id: Str) -> Status? {
  @statuses.get((feature_id, plan_id))
}

pub fn State.stage(self, _user: User, feature_id: Str, plan_id: Str) -> Stage {
  @saved_stage(feature_id, plan_id)
}

pub fn State.announcement(self, _user: User, feature_id: Str, plan_id: Str) -> Announcement? {
  @announcements.get((feature_id, plan_id))
}

// Gives the oldest first.
pub fn State.all_sentences(self, _user: User) -> List<(Text, Sentence)> {
  // The claims about previews and corrections rely on this leaving none out.
  claim result == @sentence_rows()

  @sentences.all().to_list()
}

pub fn State.sentence(self, _user: User, id: Str) -> Sentence {
  @sentences.get(id) else fail calls.not_found("That sentence has been deleted.")
}

pub fn State.verdict(self, _user: User, sentence: Sentence) -> Verdict {
  claim result == @right_verdict(sentence)

  @judge(sentence)
}

// What a sentence's verdict would be if this change were made.
pub fn State.verdict_after(self, _user: User, change: StageChange, sentence: Sentence) -> Verdict {
  claim result == @right_verdict_after(change, sentence)

  @judge_after(change, sentence)
}

pub fn State.count_on_plan(self, _user: User, plan_id: Str) -> Int {
  @sentences.count_by(it => it.plan, plan_id)
}

pub fn State.count_relying_on(self, _user: User, feature_id: Str) -> Int {
  @sentences.count_by(it => it.feature, feature_id)
}

pub fn State.history_of(
  self,
  _user: User,
  subject_id: Str,
) -> store.Iter<Text, Entry, store.InMemory, store.ByIndex<Text>> {
  from self
  claim not result.has_started

  @history.all_with_key(it => it.about, subject_id)
}

pub fn State.author(self, _user: User, entry_id: Str, entry: Entry) -> Text {
  @name_on_entry(entry.user_id, entry_id)
}

pub fn State.has_subject(self, _user: User, id: Str) -> Bool {
  @sentences.has(id) or @features.has(id) or @plans.has(id)
}
