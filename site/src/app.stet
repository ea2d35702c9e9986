// A planner for the generators at an outdoor wedding.
import ./rules/example
import ./rules/survey { Survey }
import ./views/drawing { Drawing }

view Page() {
  live plan = example.wedding()

  <svg id="field" viewBox="0 0 800 500" role="img" aria-label="The wedding ground">
    <Drawing plan={@plan} survey={Survey.of(@plan)}/>
  </svg>
}
