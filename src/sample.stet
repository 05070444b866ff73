// An imaginary startup's register, which an admin can load to try the app. It follows the same
// rules as anything else, so it starts with nothing to correct.
import calls { Seen }
import server/backend { Tx, User }
import ../share/readiness { Publication, Stage }
import ../share/stage_change { StageChange }
import ./features { FeatureDetails }
import ./plans { PlanDetails }
import ./publishing
import ./sentences { Wording }
import ./stages
import ./state { permit, State }

table SamplePlan | title: Str | price: Str {
  free           | "Free"     | "$0"
  team           | "Team"     | "$12 a seat, each month"
  business       | "Business" | "$29 a seat, each month"
}

table SampleFeature | title: Str       | description: Str {
  transcripts       | "Transcription"  | "Turns a recorded call into text."
  summaries         | "Call summary"   | "Lists a call's decisions and tasks."
  search            | "Search"         | "Finds words in every past call."
  translation       | "Translation"    | "Live captions in 12 languages."
  calendar          | "Calendar sync"  | "Joins the calls in your calendar."
  crm               | "CRM export"     | "Files notes under the right customer."
  sign_on           | "Single sign-on" | "SAML and OpenID Connect."
}

table stage_of(feature: SampleFeature, plan: SamplePlan) -> Stage {
  :transcripts or :calendar     | _                  => :available
  :summaries                    | :free              => :trial
  :summaries or :search or :crm | :team or :business => :available
  :translation                  | :business          => :trial
  :search                       | :free              => :withdrawn
  :sign_on                      | :business          => :available
  _                             | _                  => :planned
}

const sample_sentences: List<(SamplePlan, Publication, Text, List<SampleFeature>)> = [
  (:free, :plain, "Every call, written down for you.", [:transcripts]),
  (:free, :plain, "It joins your meetings by itself.", [:calendar]),
  (:free, :labeled, "Get the gist without the replay.", [:transcripts, :summaries]),
  (:free, :draft, "Search every call you've ever had, for free.", [:transcripts, :search]),
  (:team, :plain, "Find who said what in seconds.", [:transcripts, :search]),
  (:team, :plain, "Your notes reach your CRM before you hang up.", [:summaries, :crm]),
  (:team, :draft, "Skip the meeting, and still know what was decided.", [:calendar, :summaries]),
  (:team, :draft, "One team, any language.", [:translation]),
  (:business, :labeled, "Sign in with your company account.", [:sign_on]),
  (:business, :plain, "Never type up a sales call again.", [:summaries, :crm]),
  (:business, :draft, "Follow any call in your own language.", [:transcripts, :translation]),
]

export mutation load(user: User, edit db: State, edit tx: Tx) {
  permit(user, :plans)
  is_empty = db.all_plans(user).is_empty()
    and db.all_features(user).is_empty()
    and db.all_sentences(user).is_empty()
  if not is_empty {
    fail calls.invalid("The sample can only be loaded into an empty register.")
  }

  var ids = Ids {}
  ids.add_product(user, edit db, edit tx)
  spec with_product = db
  ids.add_sentences(user, edit db, edit tx)
  proof state.stays_recorded(old db, with_product, db)
}

// The ids that the sample's plans and features were saved under, in the order of their tables.
data Ids { plans: List<Text> = [], features: List<Text> = [] }

fn Ids.change(self, feature: SampleFeature, plan: SamplePlan, stage: Stage) -> StageChange {
  StageChange { feature_id: @features[Int(feature)], plan_ids: [@plans[Int(plan)]], stage }
}

fn Ids.add_product(edit self, user: User, edit db: State, edit tx: Tx) {
  claim if succeeds { db.is_recorded_since(old db) }
  claim if succeeds { db.has_new_entries_only_by(old db, tx.user_id) }
  claim if succeeds { db.has_new_entries_only_about_rows(old db) }
  claim if succeeds { db.announces_only_offered_since(old db) }
  claim if succeeds { db.gives_only_allowed_names_since(old db) }
  claim if succeeds { db.sentence_rows() == (old db).sentence_rows() }

  for plan in SamplePlan.all {
    invariant db.is_recorded_since(old db)
    invariant db.has_new_entries_only_by(old db, tx.user_id)
    invariant db.has_new_entries_only_about_rows(old db)
    invariant db.announces_only_offered_since(old db)
    invariant db.gives_only_allowed_names_since(old db)

    @plans.push(plans.add(user, edit db, edit tx, PlanDetails {
      name: plan.title,
      price: plan.price,
    }))
  }

  for feature in SampleFeature.all {
    invariant db.is_recorded_since(old db)
    invariant db.has_new_entries_only_by(old db, tx.user_id)
    invariant db.has_new_entries_only_about_rows(old db)
    invariant db.announces_only_offered_since(old db)
    invariant db.gives_only_allowed_names_since(old db)

    details = FeatureDetails { name: feature.title, description: feature.description }
    @features.push(features.add(user, edit db, edit tx, details))
    for plan in SamplePlan.all {
      invariant db.is_recorded_since(old db)
      invariant db.has_new_entries_only_by(old db, tx.user_id)
      invariant db.has_new_entries_only_about_rows(old db)
      invariant db.announces_only_offered_since(old db)
      invariant db.gives_only_allowed_names_since(old db)

      preview = stages.preview(user, db, @change(feature, plan, stage_of(feature, plan)))
      spec earlier = db
      stages.confirm(user, edit db, edit tx, Seen.of(preview), "")
      proof state.stays_recorded(old db, earlier, db)
    }
  }
}

fn Ids.add_sentences(self, user: User, edit db: State, edit tx: Tx) {
  proved require db.sentence_rows().size == 0
  claim if succeeds { db.is_recorded_since(old db) }
  claim if succeeds { db.has_new_entries_only_by(old db, tx.user_id) }
  claim if succeeds { db.has_new_entries_only_about_rows(old db) }
  claim if succeeds { db.is_valid() and db.supports_every_sentence() }
  claim if succeeds { db.has_nothing_announced_published() }

  for (plan, publication, text, relied_on) in sample_sentences {
    invariant db.is_recorded_since(old db)
    invariant db.has_new_entries_only_by(old db, tx.user_id)
    invariant db.has_new_entries_only_about_rows(old db)
    invariant db.is_valid()
    invariant db.supports_every_sentence()
    invariant db.has_nothing_announced_published()

    feature_ids = relied_on.map(feature => @features[Int(feature)])
    id = sentences.add(user, edit db, edit tx, Wording {
      text,
      plan_id: @plans[Int(plan)],
      feature_ids,
    })

    publishing.mark(user, edit db, edit tx, id, Seen.of(1), publication, Seen.of([]))
  }
}
