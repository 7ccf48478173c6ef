// The suggested sowing, which a manager can add with one press.
import icons { Icon }
import time { DayNumber }
import ../../share/advice { Suggestion }
import ../../share/calendar
import ../../share/coverage
import ../../share/details { Weekdays }
import ../../share/opening
import ../../share/plan { Cross, Plan, Variety }
import ../../share/what_if
import ./forecast { ChangeList }
import ./sowing_forms { Prefill }

// With a `cross`, it only offers sowings that would help that one.
pub view AdviceCard(plan: Plan, cross: Cross? = none, on.choose: Prefill) {
  live overall = advice.suggestions(plan)
  live suggestions = if cross is some(own) { advice.suggestions_for(plan, own) } else { @overall }

  <section class="card stack advice">
    <h2>
      <Icon name={icons.lightbulb}/>
      if cross is none { "Best extra sowing" } else { "Best extra sowing for this cross" }
    </h2>
    if @suggestions.first() is some(best) {
      <Headline variety={best.variety} day={best.day}>"{helps(best)}."</Headline>
      better = what_if.with_sowing(plan, best.variety, calendar.date_of(best.day))
      <ChangeList changes={what_if.changes(plan, better)}/>
      <PlanButton plan={plan} on.press={on.choose(prefill(best.variety, best.day))}/>
      if @overall.first() is some(other) and other.helped > best.helped {
        <p>
          "The plan suggests a sowing that helps more: {sowing_name(other.variety, other.day)}, "
          "which helps {other.helped} crosses."
        </p>
      }
      if @suggestions.size > 1 {
        <RunnersUp
          plan={plan}
          suggestions={@suggestions[1..min(@suggestions.size, 5)]}
          on.choose={on.choose(value)}
        />
      }
    } else if opening.best(plan, if cross is some(own) { [own] } else { plan.crosses })
        is some(first) {
      <Headline variety={first.variety} day={first.day}>
        if cross is none {
          "No one sowing would cover a cross yet. Start with this, and its partners in "
          "{first.partners.with_noun("cross", "crosses")} can be sown to meet it."
        } else {
          "No one sowing would cover this cross yet. Start with this, and its other parent can be "
          "sown to meet it."
        }
      </Headline>
      <PlanButton plan={plan} on.press={on.choose(prefill(first.variety, first.day))}/>
    } else {
      <p class="muted">{why_none(plan, cross)}</p>
    }
    if plan.season.weekdays != Weekdays {} {
      <small class="muted">"The nursery sows {plan.season.weekdays.summary()}."</small>
    }
  </section>
}

view Headline(variety: Variety, day: DayNumber, children: view()) {
  <div>
    <p class="headline">{sowing_name(variety, day)}</p>
    <p class="muted">children()</p>
  </div>
}

view PlanButton(plan: Plan, on.press) {
  if plan.free_rows().is_empty() {
    <p class="alert warning">"Every row is taken, so one would have to be freed first."</p>
  } else if plan.may_manage {
    <button on.click={on.press()}>"Plan this sowing…"</button>
  } else {
    <small class="muted">"The nursery manager can add this to the plan."</small>
  }
}

view RunnersUp(plan: Plan, suggestions: [Suggestion], on.choose: Prefill) {
  <details>
    <summary>"Other choices"</summary>
    <ul class="runners-up">
      for other in suggestions key other.variety.id {
        name = sowing_name(other.variety, other.day)
        <li>
          if plan.may_manage and not plan.free_rows().is_empty() {
            <button class="link" on.click={on.choose(prefill(other.variety, other.day))}>
              {name}
            </button>
          } else {
            <span>{name}</span>
          }
          <small class="muted">{helps(other)}</small>
        </li>
      }
    </ul>
  </details>
}

fn sowing_name(variety: Variety, day: DayNumber) -> Text {
  "{variety.details.name} on {calendar.short(calendar.date_of(day))}"
}

fn helps(suggestion: Suggestion) -> Text {
  "Helps {suggestion.helped.with_noun("cross", "crosses")}"
}

fn prefill(variety: Variety, day: DayNumber) -> Prefill {
  Prefill { variety_id: variety.id, date: calendar.date_of(day) }
}

fn why_none(plan: Plan, cross: Cross?) -> Str {
  if cross is some(own) and not coverage.needs_help(plan, own) {
    return "This cross needs no more sowings."
  }

  if plan.crosses.is_empty() { return "There are no crosses to help yet." }
  if not plan.crosses.any(it => coverage.needs_help(plan, it)) {
    return "No more sowings are needed."
  }

  if plan.today > plan.season.last_sowing { return "This season's sowing days are over." }
  if plan.weekdays_left().is_empty() { return "None of this season's sowing weekdays is left." }
  if cross is none {
    "No one sowing on the days that are left would cover a cross, or make one safe."
  } else {
    "No one sowing on the days that are left would cover this cross, or make it safe."
  }
}
