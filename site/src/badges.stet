// The marks for states and verdicts. Each has an icon and words, so that none rests on color alone.
import icons { Icon }
import ../../share/readiness { Stage }

table tone(stage: Stage) -> Literal {
  :planned   => "neutral"
  :trial     => "warning"
  :available => "success"
  :withdrawn => "danger"
}

pub view StageBadge(stage: Stage) {
  <span class="badge {tone(stage)}">
    match stage {
      :planned => <Icon name={icons.circle_dashed}/>
      :trial => <Icon name={icons.flask_conical}/>
      :available => <Icon name={icons.check}/>
      :withdrawn => <Icon name={icons.ban}/>
    }
    {stage.title}
  </span>
}
