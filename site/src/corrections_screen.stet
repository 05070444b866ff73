// The published sentences that the product has moved away from.
import icons { Icon }
import ../../src/account
import ../../src/corrections
import ../../src/sentences { ListedSentence }
import ./badges { VerdictBadge }
import ./layout { Heading, Shell }
import ./sentence_card { PublishButtons }
import ./sentence_screen { RelianceList }

view CorrectionsScreen() at "/corrections" in Shell {
  live me = await Server.account.me()
  live listed = await Server.corrections.list()
  live may_correct = @me.duties.has(:sentences)

  <Heading
    title="To correct"
    about="Published sentences that promise too much. Marketers change the landing page, and then record that here."
  />
  if @listed.overpromising.is_empty() {
    <div class="empty">
      <Icon name={icons.badge_check}/>
      <p>"There's nothing to correct. Every published sentence is supported."</p>
    </div>
  } else {
    <div class="stack overpromising">
      for sentence in @listed.overpromising {
        <Correction sentence={sentence} may_correct={@may_correct}/>
      }
    </div>
  }
  if not @listed.too_modest.is_empty() {
    <section class="too-modest">
      <hgroup>
        <h2>"Labels that can come off"</h2>
        <p>"Everything that these rely on is available, so there's no hurry."</p>
      </hgroup>
      for sentence in @listed.too_modest {
        <Correction sentence={sentence} may_correct={@may_correct}/>
      }
    </section>
  }
}

view Correction(sentence: ListedSentence, may_correct: Bool) {
  live causes = sentence.features.filter(it => not it.stage.verdict().allows(sentence.publication))

  <article class="card stack">
    <div class="row">
      <div class="titled">
        <small class="plan-tag">"{sentence.plan_name} · {sentence.publication.title}"</small>
        <a class="words" href="/sentences/{sentence.id}">{sentence.wording.text}</a>
      </div>
      <span class="end"><VerdictBadge verdict={sentence.verdict}/></span>
    </div>
    if not @causes.is_empty() { <RelianceList relied_on={@causes}/> }
    if may_correct {
      <div class="row">
        <PublishButtons sentence={sentence}/>
        <a
          class="button ghost small"
          href="/sentences/{sentence.id}/reword"
          aria-label="Reword: {sentence.wording.text}"
        >
          "Reword"
        </a>
      </div>
    }
  </article>
}
