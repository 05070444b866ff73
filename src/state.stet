// What the server saves, and the rules that it follows. Rows are held in memory, and each change is
// synced to a log on disk before the reply is sent.
part access
part changes
part specs

import calls
import server/backend { User }
import server/members
import server/saved_state
import server/store
import ../share/readiness { Stage, Verdict }
import ../share/roles { Duty, Role }
import ../share/stage_change { StageChange }
import ../share/withdrawal { Withdrawal }
import ./naming
import ./rows {
  Announcement, Entry, EntryIndexes, Event, Feature, Note, Plan, Sentence, SentenceIndexes, Status,
  UserName,
}
import ./sameness

pub type State {
  // By user id. Show these to others, and not email addresses.
  pub names: store.Table<Text, UserName> = store.Table(),
  // By user id, and an id from when the name was given up, which sorts among the history's ids.
  former_names: store.Table<(Text, Text), UserName> = store.Table(),
  // By user id, the id of whoever last invited them. Invitations from earlier releases have no row.
  pub inviters: store.Table<Text, Text> = store.Table(),
  plans: store.Table<Text, Plan> = store.Table(),
  features: store.Table<Text, Feature> = store.Table(),
  statuses: store.Table<(Text, Text), Status> = store.Table(),  // by feature id and plan id
  announcements: store.Table<(Text, Text), Announcement> = store.Table(),  // by the same
  sentences: store.Table<Text, Sentence, store.InMemory, SentenceIndexes> = store.Table(),
  history: store.Table<Text, Entry, store.InMemory, EntryIndexes> = store.Table(),
}

pub State is store.Tables

pub const database = saved_state.Database<State>.new()

// Users sign in with an email address that they've shown is theirs. Their session is in a cookie.
pub const store_options: saved_state.Options = saved_state.Options {
  members: members.Options {
    token_transport: :cookie,
    names: :confirmed_emails,
    // So that an admin who leaves can be removed by another. Any admin can then demote or disable
    // the rest, so say that in your README.
    top_role: Role.admin.rank(),
  },
}

pub State is saved_state.Stored {
  keeps_members = true
  keeps_jobs = true
  staff_role = Role.admin.rank()  // The lowest rank for an export that takes `Staff`.

  // This runs after every change, whichever mutation, job or sign-up made it. If a rule is broken,
  // nothing is saved. To add a rule, copy one of these, and test it in state.tests.
  fn rules(before: State, after: State, edit tx: saved_state.Tx) {
    // A new table won't compile until it's listed here. Give it a rule, or write `name: _`.
    State {
      names,
      former_names,
      inviters,
      plans,
      features,
      statuses,
      announcements,
      sentences,
      history,
    } = after

    role = roles.with_rank(tx.role)

    only_own_name = names.all_changes(before.names, (member_id, _, _) => member_id == tx.user_id)
      and former_names.all_changes(before.former_names, (key, _, _) => key.0 == tx.user_id)
    kept_names = tx.keeps_rule(
      "only an admin can set someone else's name",
      only_own_name or tx.role >= Role.admin.rank(),
    )
    proved require kept_names

    // The screens show who did something by their name alone.
    kept_distinct = tx.keeps_rule(
      "nobody is given a name that looks like someone else's",
      names.all_changes(before.names, (member_id, _, now) => {
        name = now else return true
        names.all()
          .to_list()
          .all(((id, other)) => id == member_id or not sameness.is_same_for_new_name(other, name))
      }),
    )
    proved require kept_distinct

    kept_fit = tx.keeps_rule(
      "nobody is given a name that's blank or misleading",
      names.all_new_values(before.names, it => it, name => naming.fault_in(name, :person) is none),
    )
    proved require kept_fit

    kept_labels = tx.keeps_rule(
      "no plan or feature is given a name that's blank or misleading",
      plans.all_new_values(
        before.plans,
        it => it.name,
        name => naming.fault_in(name, :plan_or_feature) is none,
      )
        and features.all_new_values(
          before.features,
          it => it.name,
          name => naming.fault_in(name, :plan_or_feature) is none,
        ),
    )
    proved require kept_labels

    // Otherwise an admin who's removed could come back by a second address. This isn't proved,
    // since it rests on the sign-in's members. They have no `before`, so it reads every row.
    has_sender = names.all_changes(before.names, (member_id, was, _) => {
      was is not none or inviters.has(member_id) or not is_invited(tx.members, member_id)
    })

    senders_are_admins = inviters.all().to_list().all(((member_id, sender_id)) => {
      not is_invited(tx.members, member_id) or is_active_admin(tx.members, sender_id)
    })

    tx.guard_rule(
      "an invitation only waits while its sender is an admin who isn't disabled",
      has_sender and senders_are_admins,
    )

    kept_plans = tx.keeps_rule(
      "only an admin can change the plans",
      role is :admin or plans.all_changes(before.plans, (_, _, _) => false),
    )
    proved require kept_plans

    features_are_unchanged = features.all_changes(before.features, (_, _, _) => false)
      and statuses.all_changes(before.statuses, (_, _, _) => false)
    kept_features = tx.keeps_rule(
      "only an engineer or an admin can change a feature or its state",
      role is :engineer | :admin or features_are_unchanged,
    )
    proved require kept_features

    kept_announcements = tx.keeps_rule(
      "only an engineer or an admin can change an announcement",
      role is :engineer | :admin
        or announcements.all_changes(before.announcements, (_, _, _) => false),
    )
    proved require kept_announcements

    // Otherwise an old one would come back when its feature did.
    kept_offered = tx.keeps_rule(
      "a withdrawal is only announced while the feature is available or in trial",
      announcements.all_changes(before.announcements, (key, _, _) => after.may_stay_announced(key))
        and statuses.all_changes(before.statuses, (key, _, _) => after.may_stay_announced(key)),
    )
    proved require kept_offered

    kept_sentences = tx.keeps_rule(
      "only a marketer or an admin can change a sentence",
      role is :marketer | :admin or sentences.all_changes(before.sentences, (_, _, _) => false),
    )
    proved require kept_sentences

    // This is about sentences that change. An engineer can still withdraw a feature from under a
    // published one, which then goes on the marketers' list.
    is_supported = sentences.all_changes(before.sentences, (_, _, saved) => {
      sentence = saved else return true
      after.judge(sentence).allows(sentence.publication)
    })

    kept_supported =
      tx.keeps_rule("a sentence is only published as far as its features support it", is_supported)
    proved require kept_supported

    // Otherwise dropping a withdrawn feature would clear a correction, and leave the promise.
    kept_reliances = tx.keeps_rule(
      "a published sentence doesn't lose a feature while its words stay the same",
      sentences.all_changes(before.sentences, (_, was, now) => {
        (some(earlier), some(later)) = (was, now) else return true
        earlier.publication is :draft
          or earlier.feature_ids.all(id => later.feature_ids.has(id))
          or not sameness.is_same_for_rewording(earlier.text, later.text)
      }),
    )
    proved require kept_reliances

    kept_published = tx.keeps_rule(
      "a published sentence isn't deleted",
      sentences.all_changes(
        before.sentences,
        (_, was, now) => now is not none or was?.publication == :draft,
      ),
    )
    proved require kept_published

    // A screen's buttons send the revision that it showed, so that nothing is published unread.
    kept_revised = tx.keeps_rule(
      "each change to a sentence raises its revision",
      sentences.all_changes(before.sentences, (_, was, now) => {
        (some(earlier), some(later)) = (was, now) else return true
        later.revision > earlier.revision
      }),
    )
    proved require kept_revised

    kept_history = tx.keeps_rule(
      "the history is only added to, in one's own name",
      history.all_changes(
        before.history,
        (_, was, now) => was is none and now?.user_id == tx.user_id,
      ),
    )
    proved require kept_history

    // This isn't proved, since it rests on the order of new ids, and on the sign-in, which keeps
    // out anyone who's only invited.
    entries_keep_names = names.all_changes(before.names, (member_id, was, _) => {
      was is none or after.keeps_author(before, member_id)
    })
      and former_names.all_changes(
        before.former_names,
        (key, _, _) => after.keeps_author(before, key.0),
      )

    tx.guard_rule("an entry keeps the name that it was made under", entries_keep_names)

    kept_recorded = tx.keeps_rule(
      "each change to a sentence, a feature or a plan is in the history",
      after.has_recorded_changes(before),
    )
    proved require kept_recorded

    kept_truthful = tx.keeps_rule(
      "each new entry in the history is about something that changed",
      history.all_changes(before.history, (_, _, now) => {
        entry = now else return true
        after.has_changed(before, entry.event.area, entry.event.subject_id)
      }),
    )
    proved require kept_truthful

    kept_warned = tx.keeps_rule(
      "a published sentence is only weakened by someone who was warned of it",
      after.has_warned_of_all_weakened(before),
    )
    proved require kept_warned

    kept_shown = tx.keeps_rule(
      "a plan is only renamed or repriced by someone who was shown what's published on it",
      plans.all_changes(before.plans, (id, was, now) => {
        was is none
          or now is none
          or is_same_plan(was, now)
          or after.has_shown_published(before, id)
      }),
    )
    proved require kept_shown

    kept_accepted = tx.keeps_rule(
      "a published sentence only comes to rely on an announced withdrawal if its date was accepted",
      sentences.all_changes(before.sentences, (id, was, now) => {
        later = now else return true
        later.publication is :draft or later.feature_ids.all(feature_id => {
          announcement = announcements.get((feature_id, later.plan_id)) else return true
          relied_before = was is some(earlier)
            and earlier.publication is not :draft
            and earlier.plan_id == later.plan_id
            and earlier.feature_ids.has(feature_id)
          relied_before
            or after.has_accepted(before, id, Withdrawal { feature_id, date: announcement.date })
        })
      }),
    )
    proved require kept_accepted
  }

  // These also run on all the saved rows when a new build starts.
  fn invariants(before: State, after: State, edit checks: saved_state.Checks) {
    State { plans, features, sentences, .. } = after

    names_real_rows = sentences.all_new_values(
      before.sentences,
      it => it.plan_id,
      id => plans.has(id),
    )
      and sentences.all_new_values(
        before.sentences,
        it => it.feature_ids,
        ids => ids.all(id => features.has(id)),
      )
    kept_real = checks.keeps_rule("a sentence's plan and features exist", names_real_rows)
    proved require kept_real

    named_rows_stay = plans.all_changes(
      before.plans,
      (id, _, _) => plans.has(id) or sentences.count_by(it => it.plan, id) == 0,
    )
      and features.all_changes(
        before.features,
        (id, _, _) => features.has(id) or sentences.count_by(it => it.feature, id) == 0,
      )
    kept_named = checks.keeps_rule("what a sentence names isn't deleted", named_rows_stay)
    proved require kept_named

    // Those two look at the rows that changed, and at an index. Together they cover every sentence.
    proved require if before.is_valid() and checks.have_passed() { after.is_valid() }
  }
}

fn is_invited(everyone: members.Members, id: Str) -> Bool { everyone.get(id)?.invited == true }

fn is_active_admin(everyone: members.Members, id: Str) -> Bool {
  everyone.get(id) is some(member)
    and roles.with_rank(member.role) is :admin
    and not member.disabled
}

// Whether each of this person's entries is under the name that it had in `before`.
fn State.keeps_author(self, before: State, user_id: Str) -> Bool {
  before.history.all().to_list().all(((id, entry)) => {
    entry.user_id != user_id or @name_on_entry(user_id, id) == before.name_on_entry(user_id, id)
  })
}

// The name that this person had when they made that entry, which is the next that they gave up.
fn State.name_on_entry(self, user_id: Str, entry_id: Str) -> Text {
  given_up = @former_names.all().under(user_id).after((user_id, entry_id)).limit(1).values()
  given_up.first() else @names.get(user_id) else ""
}

// Whether a new entry warned of just the published sentences that are less ready than in `before`.
fn State.has_warned_of_all_weakened(self, before: State) -> Bool {
  claim if @was_warned_since(before) { result }

  // This spares most changes the walk, since only a feature's state can weaken a sentence.
  if @statuses.all_changes(before.statuses, (_, _, _) => false) { return true }

  weakened = before.sentences.all().to_list().filter(((_, sentence)) => {
    sentence.publication is not :draft and @judge(sentence).is_worse_than(before.judge(sentence))
  })

  ids = weakened.map(((id, _)) => id)
  prove ids == @weakened_since(before)
  ids.is_empty()
    or @has_added(before, entry => entry.event.area is :features and entry.warned_of == ids)
}

// Whether a new entry about this plan warned of just the sentences that were published on it.
fn State.has_shown_published(self, before: State, plan_id: Str) -> Bool {
  ids = before.sentences.all()
    .to_list()
    .filter(((_, sentence)) => sentence.plan_id == plan_id and sentence.publication is not :draft)
    .map(((id, _)) => id)
  ids.is_empty()
    or @has_added(before, entry => entry.event.subject_id == plan_id and entry.warned_of == ids)
}

fn State.has_accepted(self, before: State, sentence_id: Str, announced: Withdrawal) -> Bool {
  @has_added(
    before,
    entry => entry.event.subject_id == sentence_id and entry.accepted.has(announced),
  )
}

// Whether each row that has changed since `before` has a new entry in the history.
fn State.has_recorded_changes(self, before: State) -> Bool {
  claim if @is_recorded_since(before) { result }

  @sentences.all_changes(before.sentences, (id, _, _) => @has_recorded(before, :sentences, id))
    and @features.all_changes(before.features, (id, _, _) => @has_recorded(before, :features, id))
    and @plans.all_changes(before.plans, (id, was, now) => {
      is_same_plan(was, now) or @has_recorded(before, :plans, id)
    })
    and @statuses.all_changes(before.statuses, (key, _, _) => @has_recorded_on_plan(before, key))
    and @announcements.all_changes(
      before.announcements,
      (key, _, _) => @has_recorded_on_plan(before, key),
    )
}

// The entry for a deleted plan stands for the states and the announcements that went with it.
fn State.has_recorded_on_plan(self, before: State, key: (Text, Text)) -> Bool {
  (feature_id, plan_id) = key
  @has_recorded(before, :features, feature_id)
    or (not @plans.has(plan_id) and @has_recorded(before, :plans, plan_id))
}

fn State.has_recorded(self, before: State, area: Duty, subject_id: Str) -> Bool {
  @has_added(before, entry => entry.event.area == area and entry.event.subject_id == subject_id)
}

// Whether the history has such an entry that it didn't have in `before`.
fn State.has_added(self, before: State, is_wanted: fn(Entry) -> Bool) -> Bool {
  not @history.all_changes(before.history, (_, _, now) => {
    not (now is some(entry) and is_wanted(entry))
  })
}

fn State.has_changed(self, before: State, area: Duty, id: Str) -> Bool {
  match area {
    :sentences => not is_same_sentence(before.sentences.get(id), @sentences.get(id))
    :features => before.features.get(id) != @features.get(id)
      or not @statuses.all_changes(before.statuses, ((feature_id, _), _, _) => feature_id != id)
      or not @announcements.all_changes(before.announcements, (key, _, _) => key.0 != id)
    :plans => not is_same_plan(before.plans.get(id), @plans.get(id))
  }
}

// A sentence's revision doesn't count, and nor does the order of its features.
fn is_same_sentence(was: Sentence?, now: Sentence?) -> Bool {
  (some(earlier), some(later)) = (was, now) else return was == now
  later == Sentence { ..earlier, feature_ids: later.feature_ids, revision: later.revision }
    and earlier.feature_ids.all(id => later.feature_ids.has(id))
    and later.feature_ids.all(id => earlier.feature_ids.has(id))
}

// A plan's place in the order doesn't count.
fn is_same_plan(was: Plan?, now: Plan?) -> Bool {
  was.map(it => Plan { ..it, position: 0 }) == now.map(it => Plan { ..it, position: 0 })
}

fn State.may_stay_announced(self, key: (Text, Text)) -> Bool {
  not @announcements.has(key) or @statuses.get(key)?.stage is some(:available | :trial)
}

fn State.saved_stage(self, feature_id: Str, plan_id: Str) -> Stage {
  @statuses.get((feature_id, plan_id))?.stage else :planned
}

fn State.stage_after(self, change: StageChange, feature_id: Str, plan_id: Str) -> Stage {
  is_changed = feature_id == change.feature_id and change.plan_ids.has(plan_id)
  if is_changed { change.stage } else { @saved_stage(feature_id, plan_id) }
}

fn State.judge(self, sentence: Sentence) -> Verdict {
  // The rules and the mutations both call this, so these claims go back to the saved rows.
  claim result == @right_verdict(sentence)
  claim (result is :holds) == every id in sentence.feature_ids {
    @statuses.row((id, sentence.plan_id))?.stage == :available
  }

  claim (result is not :unsupported) == every id in sentence.feature_ids {
    @statuses.row((id, sentence.plan_id))?.stage is some(:available | :trial)
  }

  readiness.verdict_of(sentence.feature_ids.map(id => @saved_stage(id, sentence.plan_id)))
}

fn State.judge_after(self, change: StageChange, sentence: Sentence) -> Verdict {
  readiness.verdict_of(sentence.feature_ids.map(id => @stage_after(change, id, sentence.plan_id)))
}
