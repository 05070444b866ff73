// The extra step for a sentence that would be published in spite of an announced withdrawal.
import calls { CallError }
import widgets/dialog
import ../../share/dates
import ../../share/withdrawal { Withdrawal }
import ../../src/acceptance { Warning }
import ../../src/sentences { Wording }

// If a save was refused for want of this step, shows the withdrawals as they are now, and returns
// them if the marketer accepts them. The question stays as it was asked, so a date that moves while
// it's being read gets the next save refused too.
pub fn ask(refusal: CallError, id: Str, wording: Wording) -> List<Withdrawal>? {
  if refusal.code != withdrawal.unaccepted { fail refusal }

  warnings = await Server.acceptance.warnings(id, wording.plan_id, wording.feature_ids)
  detail = if warnings.is_empty() {
    "The withdrawal is no longer announced."
  } else {
    warnings.map(describe).join(" ")
  }

  question = "Publish “{wording.text}” anyway?"
  if not await dialog.confirm(question, detail: detail, accept: "Publish anyway") { return none }
  warnings.map(it => it.withdrawal)
}

fn describe(warning: Warning) -> Text {
  date = dates.in_words(warning.withdrawal.date)
  "{warning.feature_name} is to be withdrawn from {warning.plan_name} on {date}."
}
