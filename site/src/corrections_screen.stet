// The published sentences that the product has moved away from, or soon will.
import icons { Icon }
import ../../src/account
import ../../src/corrections
import ../../src/sentences { ListedSentence }
import ./badges { VerdictBadge }
import ./inline_name { InlineName }
import ./layout { Heading, Shell }
import ./sentence_card { PublishButtons }
import ./sentence_screen { RelianceList }

view CorrectionsScreen() at "/corrections" in Shell {
  live me = await Server.account.me()
  live listed = await Server.corrections.list()
  live may_correct = @me.duties.has(:sentences)

  <Heading
    title="To correct"
    about="These promise too much. Change the landing page, and then record that here."
  />
  if @listed.overpromising.is_empty() {
    <div class="empty">
      <Icon name={icons.badge_check}/>
      <p>"There's nothing to correct. Every published sentence is supported."</p>
    </div>
  } else {
    <div class="stack overpromising">
      for sentence in @listed.overpromising {
        <Correction sentence={sentence} may_correct={@may_correct}/>
      }
    </div>
  }
  if not @listed.soon.is_empty() {
    <section class="soon">
      <hgroup>
        <h2>"To correct soon"</h2>
        <p>
          "These rely on a feature that's going to be withdrawn. The earliest date comes first."
        </p>
      </hgroup>
      for sentence in @listed.soon {
        <Correction sentence={sentence} may_correct={@may_correct} is_soon={true}/>
      }
    </section>
  }
  if not @listed.too_modest.is_empty() {
    <section class="too-modest">
      <hgroup>
        <h2>"Labels that can come off"</h2>
        <p>"Everything that these rely on is available, so there's no hurry."</p>
      </hgroup>
      for sentence in @listed.too_modest {
        <Correction sentence={sentence} may_correct={@may_correct}/>
      }
    </section>
  }
}

view Correction(sentence: ListedSentence, may_correct: Bool, is_soon: Bool = false) {
  live causes = sentence.features.filter(
    it => it.announced is not none or (not is_soon and it.stage.verdict() == sentence.verdict)
  )

  <article class="card correction">
    <div class="titled">
      <small class="plan-tag">
        <InlineName name={sentence.plan_name}/> " · {sentence.publication.title}"
      </small>
      <a class="words" href="/sentences/{sentence.id}">{sentence.wording.text}</a>
      <VerdictBadge verdict={sentence.verdict}/>
    </div>
    <RelianceList relied_on={@causes}/>
    if may_correct {
      <div class="row">
        <PublishButtons sentence={sentence}/>
        <a
          class="button ghost small"
          href="/sentences/{sentence.id}/reword"
          aria-label="Reword: {sentence.wording.text}"
        >
          "Reword"
        </a>
      </div>
    }
  </article>
}
