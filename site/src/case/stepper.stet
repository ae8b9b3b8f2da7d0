// Shows the stages that a case has been through, and those to come.
import /share/stages { Stage }

pub view Stepper(stage: Stage) {
  <ol aria-label="Progress">
    for other in Stage.all if other is not :closed {
      <li class.done={Int(other) < Int(stage)} aria-current={if other == stage { "step" }}>
        {other.step}
      </li>
    }
  </ol>
}
