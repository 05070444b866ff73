// What a change of state would do to the sentences.
import icons { Icon }
import ../../src/stages { Affected, Preview }
import ./badges { VerdictBadge }

pub view Consequences(preview: Preview) {
  live count = preview.weakened.size

  if @count == 0 {
    <p class="alert success" role="status">"No published sentence would stop being true."</p>
  } else {
    <p class="alert danger" role="status">
      "{@count.with_noun("published sentence", "published sentences")} would stop being true."
    </p>
    <ul class="list weakened">
      for sentence in preview.weakened { <AffectedRow sentence={sentence}/> }
    </ul>
  }
}

view AffectedRow(sentence: Affected) {
  <li>
    <div class="titled">
      <small class="plan-tag">{sentence.plan_name}</small>
      <p class="words">{sentence.text}</p>
      <p class="row verdict-change">
        <VerdictBadge verdict={sentence.before}/>
        <Icon name={icons.arrow_right}/>
        <span class="sr-only">"would become"</span>
        <VerdictBadge verdict={sentence.after}/>
      </p>
      <small class="outcome">
        if sentence.after.allows(sentence.publication) {
          "It already has a trial label, so it can stay."
        } else {
          "Marketers will be asked to correct it."
        }
      </small>
    </div>
  </li>
}
