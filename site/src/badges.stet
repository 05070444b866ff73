// The marks for states and verdicts. Each has an icon and words, so that none rests on color alone.
import icons { Icon }
import ../../share/readiness { Publication, Stage, Verdict }

table tone(stage: Stage) -> Literal {
  :planned   => "neutral"
  :trial     => "warning"
  :available => "success"
  :withdrawn => "danger"
}

// With a `label`, such as a feature's name, the state is left to the icon and the tooltip.
pub view StageBadge(stage: Stage, label: Str? = none) {
  <span class="badge {tone(stage)}" title={stage.title}>
    match stage {
      :planned => <Icon name={icons.circle_dashed}/>
      :trial => <Icon name={icons.flask_conical}/>
      :available => <Icon name={icons.check}/>
      :withdrawn => <Icon name={icons.ban}/>
    }
    if label is some(name) {
      {name}
      <span class="sr-only">"({stage.title})"</span>
    } else {
      {stage.title}
    }
  </span>
}

pub view VerdictIcon(verdict: Verdict) {
  match verdict {
    :holds => <Icon name={icons.circle_check}/>
    :needs_label => <Icon name={icons.flask_conical}/>
    :unsupported => <Icon name={icons.circle_x}/>
  }
}

pub table verdict_tone(verdict: Verdict) -> Literal {
  :holds       => "success"
  :needs_label => "warning"
  :unsupported => "danger"
}

pub view VerdictBadge(verdict: Verdict) {
  <span class="badge {verdict_tone(verdict)}"><VerdictIcon verdict={verdict}/>{verdict.title}</span>
}

pub view PublicationMark(publication: Publication) {
  <span class="publication" class.is-live={publication is not :draft}>
    if publication is :draft {
      <Icon name={icons.pencil_line}/>
    } else {
      <Icon name={icons.globe}/>
    }
    {publication.title}
  </span>
}
