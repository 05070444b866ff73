// What most scenes do to a register, and ask of it. registers.tests has the ones to start from.
import calls { Edit, Seen }
import server/scenarios { TestClient }
import ../share/readiness { Publication }
import ../share/withdrawal { Withdrawal }
import ./account { signed_in }
import ./corrections
import ./features { add_feature, FeatureDetails }
import ./history { ListedEntry }
import ./people { invited }
import ./plans { add_plan, PlanDetails }
import ./publishing
import ./sentences { ListedSentence, Wording }

// Mia is a marketer and Eli is an engineer, and their names are in lower case. The rest are the ids
// of the plans Free and Paid, and of the features Sync, Export and Search.
pub data Team {
  admin: TestClient,
  mia: TestClient,
  eli: TestClient,
  free: Text,
  paid: Text,
  sync: Text,
  export: Text,
  search: Text,
}

// Every feature starts as planned.
pub fn Team.new(free_price: Str = "", paid_price: Str = "") -> Team {
  (admin, (mia, _), (eli, _)) =
    (signed_in("admin"), invited("mia", :marketer), invited("eli", :engineer))
  free = add_plan(admin, "Free", price: free_price)
  paid = add_plan(admin, "Paid", price: paid_price)
  (sync, export, search) =
    (add_feature(eli, "Sync"), add_feature(eli, "Export"), add_feature(eli, "Search"))
  Team { admin, mia, eli, free, paid, sync, export, search }
}

// Has Mia enter a sentence, and returns its id.
pub fn Team.write(self, text: Str, plan_id: Str, feature_ids: List<Text>) -> Text {
  @mia.send(Server.sentences.add(Wording { text, plan_id, feature_ids }))
}

pub fn Team.sentence(self, id: Str) -> ListedSentence { @mia.send(Server.sentences.one(id)) }

pub fn Team.reword(
  self,
  id: Str,
  text: Str,
  plan_id: Str,
  feature_ids: List<Text>,
  accepted: List<Withdrawal> = [],
) {
  shown = @sentence(id)
  change = Edit.of(shown.wording, Wording { text, plan_id, feature_ids })
  _ = @mia.send(Server.sentences.reword(id, Seen.of(shown.publication), Seen.of(accepted), change))
}

pub fn Team.mark(self, id: Str, publication: Publication, accepted: List<Withdrawal> = []) {
  @mia.send(
    Server.publishing.mark(id, Seen.of(@sentence(id).revision), publication, Seen.of(accepted))
  )
}

// Has Mia enter a sentence and publish it, and returns its id.
pub fn Team.publish(
  self,
  text: Str,
  plan_id: Str,
  feature_ids: List<Text>,
  publication: Publication = :plain,
) -> Text {
  id = @write(text, plan_id, feature_ids)
  @mark(id, publication)
  id
}

pub fn Team.edit_plan(self, id: Str, typed: PlanDetails) {
  shown = @admin.send(Server.plans.list()).first_where(it => it.id == id) else panic("no such plan")
  seen = Seen.of(@admin.send(Server.plans.published(id)))
  _ = @admin.send(Server.plans.update(id, seen, Edit.of(shown.details, typed)))
}

pub fn Team.edit_feature(self, id: Str, typed: FeatureDetails) {
  shown = @eli.send(Server.features.one(id))
  _ = @eli.send(Server.features.update(id, Edit.of(shown.details, typed)))
}

// The latest entries in the history, newest first.
pub fn Team.entries(self) -> List<ListedEntry> { @mia.send(Server.history.page("", "")).entries }

pub fn Team.latest_entry(self) -> Text {
  entry = @entries()[0]
  "{entry.author} {entry.action} {entry.subject}. {entry.detail}"
}

// The ids of the sentences to correct soon.
pub fn Team.to_correct_soon(self) -> List<Text> {
  @mia.send(Server.corrections.list()).soon.map(it => it.id)
}

// The ids of the sentences to correct.
pub fn Team.to_correct(self) -> List<Text> {
  @mia.send(Server.corrections.list()).overpromising.map(it => it.id)
}
