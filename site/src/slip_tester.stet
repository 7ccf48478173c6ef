// Lets someone slide one parent early or late, and says which of its crosses would survive.
import ../../share/plan { Plan, Variety }
import ../../share/what_if { Outcome }
import ../../share/words

pub view SlipTester(plan: Plan, varieties: [Variety], edit variety_id: Text?, edit days_late: Int) {
  live is_chosen = varieties.any(it => it.id == @variety_id)

  <div class="tester">
    <div class="row">
      <label>
        "What if"
        <select value={edit @variety_id}>
          <option value="">"a parent…"</option>
          for variety in varieties {
            <option value={variety.id}>{variety.details.name}</option>
          }
        </select>
      </label>
      <span aria-hidden="true">"flowers"</span>
      <input
        type="range"
        aria-label="Days late"
        aria-valuetext={words.slip(@days_late)}
        min="-7"
        max="7"
        disabled={not @is_chosen}
        value={edit @days_late}
      />
      <strong class="slip">
        {if @is_chosen { words.slip(@days_late) } else { "early or late" }} "?"
      </strong>
    </div>
    if @is_chosen and @variety_id is some(id) {
      <Outcomes plan={plan} variety_id={id} days_late={@days_late}/>
    }
  </div>
}

view Outcomes(plan: Plan, variety_id: Str, days_late: Int) {
  live crosses = plan.crosses.filter(it => it.has_parent(variety_id) and it.made_on is none)

  <p class="outcomes" role="status">
    if @crosses.is_empty() { "No cross is waiting for this variety." }
    for cross in @crosses {
      outcome = what_if.outcome(plan, cross, variety_id, days_late)
      <span class="badge {tone(outcome)}">"{cross.name()} {outcome.words}"</span>
    }
  </p>
}

table tone(outcome: Outcome) -> Literal {
  :survives or :gained => "success"
  :lost                => "danger"
  :missed              => "muted"
}
