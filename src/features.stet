// The product's features, which engineers keep. stages.stet changes their states.
import calls { Edit, Seen }
import fields
import time
import unicode
import server/backend { Tx, User }
import ../share/entry_detail
import ../share/readiness { Stage }
import ../share/roles
import ./account
import ./naming
import ./rows { Announcement, Event, Feature, Name, Note }
import ./state { permit, State }

pub data FeatureDetails { name: Name, description: Note }

// Who last set a state or made an announcement, and the reason that they gave.
pub data SetBy { name: Text, at: Moment, note: Text }

// When a feature is to be withdrawn from a plan.
pub data Announced { date: time.Date, set_by: SetBy }

pub data OnPlan {
  key plan_id: Text,
  plan_name: Text,
  stage: Stage,
  set_by: SetBy?,
  announced: Announced?,
}

// `plans` has every plan, in order.
pub data ListedFeature { key id: Text, details: FeatureDetails, plans: List<OnPlan> }

pub FeatureDetails is fields.Fields
pub SetBy is fields.Fields
pub Announced is fields.Fields
pub OnPlan is fields.Fields
pub ListedFeature is fields.Fields

pub fn set_by(db: State, user: User, feature_id: Str, plan_id: Str) -> SetBy? {
  status = try db.status(user, feature_id, plan_id)
  SetBy { name: account.name_of(db, status.user_id), at: status.at, note: status.note }
}

pub fn announced(db: State, user: User, feature_id: Str, plan_id: Str) -> Announced? {
  Announcement { date, note, user_id, at } = try db.announcement(user, feature_id, plan_id)
  Announced { date, set_by: SetBy { name: account.name_of(db, user_id), at, note } }
}

// A sentence's form works out its verdict from these states, and shows these dates.
spec fn ListedFeature.has_right_stages(self, db: State) -> Bool {
  @plans.size == db.plan_rows().size
    and (every (plan_id, _) in db.plan_rows() {
      any it in @plans { it.plan_id == plan_id }
    })
    and every it in @plans {
      it.stage == db.stage_in_rows(@id, it.plan_id)
        and it.announced?.date == db.announcement_row(@id, it.plan_id)?.date
    }
}

fn listed(db: State, user: User, id: Str) -> ListedFeature {
  claim if succeeds { result.id == id and result.has_right_stages(db) }

  Feature { name, description } = db.feature(user, id)
  plans = db.all_plans(user).map(((plan_id, plan)) => OnPlan {
    plan_id,
    plan_name: plan.name,
    stage: db.stage(user, id, plan_id),
    set_by: set_by(db, user, id, plan_id),
    announced: announced(db, user, id, plan_id),
  })

  ListedFeature { id, details: FeatureDetails { name, description }, plans }
}

// Gives the features in the order of their names.
export query list(user: User, db: State) -> List<ListedFeature> {
  claim succeeds and every feature in result { feature.has_right_stages(db) }
  claim succeeds and is_permutation(result.map(it => it.id), db.feature_rows().map(((id, _)) => id))

  features = db.all_features(user).map(((id, _)) => listed(db, user, id))
  features.sorted_by(feature => unicode.name_key(feature.details.name))
}

export query one(user: User, db: State, id: Text) -> ListedFeature {
  claim if succeeds { result.id == id and result.has_right_stages(db) }

  listed(db, user, id)
}

export mutation add(user: User, edit db: State, edit tx: Tx, details: FeatureDetails) -> Text {
  permit(user, :features)
  id = tx.new_id()
  check_name(db, user, id, details.name)
  db.insert_feature(id, Feature { name: details.name, description: details.description })
  db.record(edit tx, event("added", id, details.name))
  id
}

export mutation update(
  user: User,
  edit db: State,
  edit tx: Tx,
  id: Text,
  change: Edit<FeatureDetails>,
) -> FeatureDetails {
  // Saving it unchanged succeeds, and adds nothing.
  claim if roles.with_rank(user.role) is :engineer | :admin
      and (old db).feature_row(id) is some(was)
      and change.over(FeatureDetails { name: was.name, description: was.description }) returns typed
      and typed.name == was.name
      and typed.description == was.description {
    succeeds and identical(db, old db)
  }

  permit(user, :features)
  saved = listed(db, user, id).details
  details = change.over(saved)
  if details == saved { return details }

  if details.name != saved.name { check_name(db, user, id, details.name) }
  db.put_feature(id, Feature { name: details.name, description: details.description })
  db.record(
    edit tx,
    event("edited", id, details.name, detail: entry_detail.of_renaming(saved.name, details.name)),
  )
  details
}

export mutation delete(user: User, edit db: State, edit tx: Tx, seen: Seen<ListedFeature>) {
  permit(user, :features)
  id = seen.value.id
  seen.check_unchanged(listed(db, user, id))
  count = db.count_relying_on(user, id)
  if count != 0 {
    fail calls.invalid(
      "This feature is named by {count.with_noun("sentence", "sentences")}, so it can be withdrawn but not deleted."
    )
  }

  db.remove_feature(id)
  db.record(edit tx, event("deleted", id, seen.value.details.name))

  // Its states go with it, but no sentence relied on them, so there's nothing to warn of.
  prove every (_, sentence) in db.sentence_rows() { not sentence.feature_ids.has(id) }
  proof state.needs_no_warning(old db, db)
}

pub fn event(action: Str, id: Str, name: Str, detail: Str = "") -> Event {
  Event { area: :features, subject_id: id, action, subject: name, detail }
}

fn check_name(db: State, user: User, id: Str, name: Str) {
  names = db.all_features(user).map(((other, feature)) => (other, Text(feature.name)))
  naming.check_new(name, :plan_or_feature, id, names)
}
