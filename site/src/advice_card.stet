// The suggested sowing, which a manager can add with one press.
import icons { Icon }
import time { DayNumber }
import ../../share/advice { Suggestion }
import ../../share/calendar
import ../../share/coverage
import ../../share/details { Weekdays }
import ../../share/plan { Plan, Variety }
import ../../share/what_if
import ./forecast { ChangeList }
import ./sowing_forms { Prefill }

pub view AdviceCard(plan: Plan, on.choose: Prefill) {
  live suggestions = advice.suggestions(plan)

  <section class="card stack advice">
    <h2><Icon name={icons.lightbulb}/>"Best extra sowing"</h2>
    if @suggestions.first() is some(best) {
      <Headline variety={best.variety} day={best.day}>"{helps(best)}."</Headline>
      better = what_if.with_sowing(plan, best.variety, calendar.date_of(best.day))
      <ChangeList changes={what_if.changes(plan, better)}/>
      <PlanButton plan={plan} on.press={on.choose(prefill(best.variety, best.day))}/>
      if @suggestions.size > 1 {
        <RunnersUp
          plan={plan}
          suggestions={@suggestions[1..min(@suggestions.size, 5)]}
          on.choose={on.choose(value)}
        />
      }
    } else if advice.opening(plan) is some(first) {
      <Headline variety={first.variety} day={first.day}>
        "No one sowing would cover a cross yet. Start with this, and its partners in "
        "{first.partners.with_noun("cross", "crosses")} can be sown to meet it."
      </Headline>
      <PlanButton plan={plan} on.press={on.choose(prefill(first.variety, first.day))}/>
    } else {
      <p class="muted">{why_none(plan)}</p>
    }
    if plan.season.weekdays != Weekdays {} {
      <small class="muted">"The nursery sows {plan.season.weekdays.summary()}."</small>
    }
  </section>
}

view Headline(variety: Variety, day: DayNumber, children: view()) {
  <div>
    <p class="headline">{sowing_name(variety, day)}</p>
    <p class="muted">children()</p>
  </div>
}

view PlanButton(plan: Plan, on.press) {
  if plan.free_rows().is_empty() {
    <p class="alert warning">"Every row is taken, so one would have to be freed first."</p>
  } else if plan.may_manage {
    <button on.click={on.press()}>"Plan this sowing…"</button>
  } else {
    <small class="muted">"The nursery manager can add this to the plan."</small>
  }
}

view RunnersUp(plan: Plan, suggestions: [Suggestion], on.choose: Prefill) {
  <details>
    <summary>"Other choices"</summary>
    <ul class="runners-up">
      for other in suggestions key other.variety.id {
        name = sowing_name(other.variety, other.day)
        <li>
          if plan.may_manage and not plan.free_rows().is_empty() {
            <button class="link" on.click={on.choose(prefill(other.variety, other.day))}>
              {name}
            </button>
          } else {
            <span>{name}</span>
          }
          <small class="muted">{helps(other)}</small>
        </li>
      }
    </ul>
  </details>
}

fn sowing_name(variety: Variety, day: DayNumber) -> Text {
  "{variety.details.name} on {calendar.short(calendar.date_of(day))}"
}

fn helps(suggestion: Suggestion) -> Text {
  "Helps {suggestion.helped.with_noun("cross", "crosses")}"
}

fn prefill(variety: Variety, day: DayNumber) -> Prefill {
  Prefill { variety_id: variety.id, date: calendar.date_of(day) }
}

fn why_none(plan: Plan) -> Str {
  if plan.crosses.is_empty() { return "There are no crosses to help yet." }
  if not plan.crosses.any(it => coverage.needs_help(plan, it)) {
    return "No more sowings are needed."
  }

  if plan.today > plan.season.last_sowing { return "This season's sowing days are over." }
  if plan.weekdays_left().is_empty() { return "None of this season's sowing weekdays is left." }
  "No one sowing on the days that are left would cover a cross, or make one safe."
}
