// A sentence as the board shows it, and the buttons that publish it or take it down.
import calls { Seen }
import widgets/dialog
import ../../share/readiness { Publication }
import ../../share/withdrawal { Withdrawal }
import ../../src/publishing
import ../../src/sentences { ListedSentence }
import ./badges { PublicationMark, StageBadge }
import ./due_date { DueDate }
import ./publish_anyway

pub view SentenceCard(sentence: ListedSentence, may_publish: Bool) {
  live is_wrong = not sentence.verdict.allows(sentence.publication)

  <li class="card sentence-card" class.is-wrong={@is_wrong}>
    <small class="plan-tag">{sentence.plan_name}</small>
    <a class="words" href="/sentences/{sentence.id}">{sentence.wording.text}</a>
    <div class="row chips">
      for feature in sentence.features { <StageBadge stage={feature.stage} label={feature.name}/> }
    </div>
    if sentence.verdict is not :holds { <small class="muted reason">{sentence.reason}</small> }
    for feature in sentence.features {
      <DueDate announced={feature.announced} name={feature.name}/>
    }
    <div class="row card-end">
      <PublicationMark publication={sentence.publication}/>
      if may_publish { <PublishButtons sentence={sentence}/> }
    </div>
  </li>
}

// Offers the most that the sentence's verdict allows, and taking it down.
pub view PublishButtons(sentence: ListedSentence) {
  live decision = calls.deciding_on(sentence.revision)
  live best = sentence.verdict.best_publication()
  live offered =
    Publication.all.filter(it => it != sentence.publication and (it == @best or it is :draft))

  <span class="row end publish-buttons">
    for publication in @offered key publication {
      label = step_label(sentence.publication, publication)
      <button
        class="small"
        class.ghost={publication != @best}
        aria-label="{label}: {sentence.wording.text}"
        on.click={await mark(sentence, @decision.seen, publication)}
      >
        {label}
      </button>
    }
  </span>
}

fn mark(sentence: ListedSentence, revision: Seen<Int>, publication: Publication) {
  var accepted = List<Withdrawal>()
  loop {
    // allow(unchecked-edit): `accepted` is what the question showed, which no refresh changes.
    await Server.publishing.mark(sentence.id, revision, publication, Seen.of(accepted)) catch e {
      warnings = await publish_anyway.warnings_after(e, sentence.id, sentence.wording)
      question = "Publish “{sentence.wording.text}” anyway?"
      detail = publish_anyway.describe(warnings)
      if not await dialog.confirm(question, detail: detail, accept: "Publish anyway") { return }
      accepted = warnings.map(it => it.withdrawal)
      continue
    }

    return
  }
}

table step_label(from: Publication, to: Publication) -> Str {
  _      | :draft   => "Take down"
  :draft | :plain   => "Mark published"
  :draft | :labeled => "Publish with a label"
  _      | :labeled => "Add the label"
  _      | :plain   => "Remove the label"
}
