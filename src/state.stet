// What the server saves, and the rules that it follows. Rows are held in memory, and each change is
// synced to a log on disk before the reply is sent.
part access
part changes
part rules/announcements, rules/history, rules/names, rules/roles, rules/sentences, rules/warnings
part specs

import calls
import server/backend { User }
import server/members
import server/saved_state
import server/store
import ../share/readiness { Stage, Verdict }
import ../share/roles { Duty, Role }
import ../share/stage_change { StageChange }
import ../share/withdrawal { Withdrawal }
import ./naming
import ./rows {
  Announcement, Entry, EntryIndexes, Event, Feature, Note, Plan, Sentence, SentenceIndexes, Status,
  UserName,
}
import ./sameness

pub type State {
  // By user id. Show these to others, and not email addresses.
  pub names: store.Table<Text, UserName> = store.Table(),
  // By user id, and an id from when the name was given up, which sorts among the history's ids.
  former_names: store.Table<(Text, Text), UserName> = store.Table(),
  // By user id, the id of whoever last invited them. Invitations from earlier releases have no row.
  pub inviters: store.Table<Text, Text> = store.Table(),
  plans: store.Table<Text, Plan> = store.Table(),
  features: store.Table<Text, Feature> = store.Table(),
  statuses: store.Table<(Text, Text), Status> = store.Table(),  // by feature id and plan id
  announcements: store.Table<(Text, Text), Announcement> = store.Table(),  // by the same
  sentences: store.Table<Text, Sentence, store.InMemory, SentenceIndexes> = store.Table(),
  history: store.Table<Text, Entry, store.InMemory, EntryIndexes> = store.Table(),
}

pub State is store.Tables

pub const database = saved_state.Database<State>.new()

// Users sign in with an email address that they've shown is theirs. Their session is in a cookie.
pub const store_options: saved_state.Options = saved_state.Options {
  members: members.Options {
    token_transport: :cookie,
    names: :confirmed_emails,
    // So that an admin who leaves can be removed by another. Any admin can then demote or disable
    // the rest, so say that in your README.
    top_role: Role.admin.rank(),
  },
}

pub State is saved_state.Stored {
  keeps_members = true
  keeps_jobs = true
  staff_role = Role.admin.rank()  // The lowest rank for an export that takes `Staff`.

  // This runs after every change, whichever mutation, job or sign-up made it. If a rule is broken,
  // nothing is saved. Each group below is a file in rules/, and a heading in NOTES.md. To add a
  // rule, copy one of them, list it here, and test it in state.tests.
  fn rules(before: State, after: State, edit tx: saved_state.Tx) {
    // A new table won't compile until it's listed here, so give it its rules first.
    State {
      names: _,
      former_names: _,
      inviters: _,
      plans: _,
      features: _,
      statuses: _,
      announcements: _,
      sentences: _,
      history: _,
    } = after

    // Roles
    only_admins_name_others(before, after, edit tx)
    only_admins_change_plans(before, after, edit tx)
    only_engineers_change_features(before, after, edit tx)
    only_engineers_change_announcements(before, after, edit tx)
    only_marketers_change_sentences(before, after, edit tx)

    // Sentences
    published_sentences_are_supported(before, after, edit tx)
    same_words_keep_their_features(before, after, edit tx)
    published_sentences_stay(before, after, edit tx)
    revisions_rise(before, after, edit tx)

    // Announcements
    only_offered_features_are_announced(before, after, edit tx)

    // The history
    history_only_grows(before, after, edit tx)
    entries_keep_their_names(before, after, edit tx)
    changes_have_entries(before, after, edit tx)
    entries_have_changes(before, after, edit tx)

    // Warnings
    weakened_sentences_were_shown(before, after, edit tx)
    edited_plans_sentences_were_shown(before, after, edit tx)
    announced_dates_were_accepted(before, after, edit tx)

    // Names and invitations
    people_get_distinct_names(before, after, edit tx)
    people_get_allowed_names(before, after, edit tx)
    plans_and_features_get_allowed_names(before, after, edit tx)
    invitations_need_an_active_sender(before, after, edit tx)

    // With no such line of its own, this function would have to prove those rules for any two
    // states. With one, it passes them on to each mutation.
    proved require true
  }

  // These also run on all the saved rows when a new build starts. They're in rules/sentences.stet.
  fn invariants(before: State, after: State, edit checks: saved_state.Checks) {
    sentences_name_real_rows(before, after, edit checks)
    named_rows_stay(before, after, edit checks)

    // Those two look at the rows that changed, and at an index. Together they cover every sentence.
    proved require if before.is_valid() and checks.have_passed() { after.is_valid() }
  }
}

// The name that this person had when they made that entry, which is the next that they gave up.
fn State.name_on_entry(self, user_id: Str, entry_id: Str) -> Text {
  given_up = @former_names.all().under(user_id).after((user_id, entry_id)).limit(1).values()
  given_up.first() else @names.get(user_id) else ""
}

fn State.saved_stage(self, feature_id: Str, plan_id: Str) -> Stage {
  @statuses.get((feature_id, plan_id))?.stage else :planned
}

fn State.stage_after(self, change: StageChange, feature_id: Str, plan_id: Str) -> Stage {
  is_changed = feature_id == change.feature_id and change.plan_ids.has(plan_id)
  if is_changed { change.stage } else { @saved_stage(feature_id, plan_id) }
}

fn State.judge(self, sentence: Sentence) -> Verdict {
  // The rules and the mutations both call this, so these claims go back to the saved rows.
  claim result == @right_verdict(sentence)
  claim (result is :holds) == every id in sentence.feature_ids {
    @statuses.row((id, sentence.plan_id))?.stage == :available
  }

  claim (result is not :unsupported) == every id in sentence.feature_ids {
    @statuses.row((id, sentence.plan_id))?.stage is some(:available | :trial)
  }

  readiness.verdict_of(sentence.feature_ids.map(id => @saved_stage(id, sentence.plan_id)))
}

fn State.judge_after(self, change: StageChange, sentence: Sentence) -> Verdict {
  readiness.verdict_of(sentence.feature_ids.map(id => @stage_after(change, id, sentence.plan_id)))
}
