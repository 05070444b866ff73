// What claims in other files say about the saved rows, which are private. None of this is built.
part of state

// Whether the history has only grown since `before`, and has a new entry for each row that changed.
pub spec fn State.is_recorded_since(self, before: State) -> Bool {
  @history.has_same_origin(before.history) and every id: Text {
    (before.history.row(id) is none or @history.row(id) == before.history.row(id))
      and (@sentences.row(id) == before.sentences.row(id) or @has_new_entry(before, :sentences, id))
      and (@features.row(id) == before.features.row(id) or @has_new_entry(before, :features, id))
      and (is_same_plan(before.plans.row(id), @plans.row(id)) or @has_new_entry(before, :plans, id))
      and every plan_id: Text {
        @statuses.row((id, plan_id)) == before.statuses.row((id, plan_id))
          or @has_new_entry(before, :features, id)
      }
  }
}

spec fn State.has_new_entry(self, before: State, area: Duty, subject_id: Str) -> Bool {
  any id: Text {
    before.history.row(id) is none
      and @history.row(id) is some(entry)
      and entry.event.area == area
      and entry.event.subject_id == subject_id
  }
}

pub proof fn stays_recorded(first: State, second: State, third: State) {
  require second.is_recorded_since(first) and third.is_recorded_since(second)
  claim third.is_recorded_since(first)
}
