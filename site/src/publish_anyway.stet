// The extra step for a sentence that would be published in spite of an announced withdrawal. What's
// shown stays as it was fetched, so a date that moves while it's being read gets the save refused.
import calls { CallError }
import ../../share/dates
import ../../share/direction { isolated }
import ../../share/withdrawal
import ../../src/acceptance { Warning }
import ../../src/sentences { Wording }

// Fetches what has to be accepted, if that's why a save was refused. Any other refusal is passed
// on.
pub fn warnings_after(refusal: CallError, id: Str, wording: Wording) -> List<Warning> {
  if refusal.code != withdrawal.unaccepted { fail refusal }

  await Server.acceptance.warnings(id, wording.plan_id, wording.feature_ids)
}

pub fn describe(warnings: [Warning]) -> Text {
  if warnings.is_empty() { return "The withdrawal is no longer announced." }

  lines = warnings.map(it => {
    date = dates.in_words(it.withdrawal.date)
    "{isolated(it.feature_name)} is to be withdrawn from {isolated(it.plan_name)} on {date}."
  })

  lines.join(" ")
}
