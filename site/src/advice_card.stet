// The suggested sowing, which a manager can add with one press.
import icons { Icon }
import time { DayNumber }
import ../../share/advice { Suggestion }
import ../../share/calendar
import ../../share/coverage
import ../../share/details { Weekdays }
import ../../share/opening { Opening }
import ../../share/plan { Cross, Plan, Variety }
import ../../share/what_if
import ./forecast { ChangeList }
import ./sowing_forms { Prefill }

pub view PlanAdvice(plan: Plan, on.choose: Prefill) {
  live suggestions = advice.suggestions(plan)

  <Card plan={plan} title="Best extra sowing">
    if @suggestions.first() is some(best) {
      <BestSowing plan={plan} best={best} on.choose={on.choose(value)}/>
      <RunnersUp plan={plan} suggestions={@suggestions} on.choose={on.choose(value)}/>
    } else if opening.best(plan, plan.crosses) is some(first) {
      <FirstSowing plan={plan} first={first} on.choose={on.choose(value)}>
        "No one sowing would cover a cross yet. Start with this, and its partners in "
        "{first.partners.with_noun("cross", "crosses")} can be sown to meet it."
      </FirstSowing>
    } else {
      <p class="muted">{why_none_for_plan(plan)}</p>
    }
  </Card>
}

// This only offers sowings that would help that cross. A first sowing helps nobody yet, so it's
// chosen for that cross alone.
pub view CrossAdvice(plan: Plan, cross: Cross, on.choose: Prefill) {
  live suggestions = advice.suggestions_for(plan, cross)
  live overall = advice.suggestions(plan)

  <Card plan={plan} title="Best extra sowing for this cross">
    if @suggestions.first() is some(best) {
      <BestSowing plan={plan} best={best} on.choose={on.choose(value)}/>
      if @overall.first() is some(other) and other.helped > best.helped {
        <p>
          "The plan suggests a sowing that helps more: {sowing_name(other.variety, other.day)}, "
          "which helps {other.helped} crosses."
        </p>
      }
      <RunnersUp plan={plan} suggestions={@suggestions} on.choose={on.choose(value)}/>
    } else if opening.best(plan, [cross]) is some(first) {
      <FirstSowing plan={plan} first={first} on.choose={on.choose(value)}>
        "No one sowing would cover this cross yet. Start with this, and its other parent can be "
        "sown to meet it."
      </FirstSowing>
    } else {
      <p class="muted">{why_none_for_cross(plan, cross)}</p>
    }
  </Card>
}

view Card(plan: Plan, title: Str, children: view()) {
  <section class="card stack advice">
    <h2><Icon name={icons.lightbulb}/>{title}</h2>
    children()
    if plan.season.weekdays != Weekdays {} {
      <small class="muted">"The nursery sows {plan.season.weekdays.summary()}."</small>
    }
  </section>
}

view BestSowing(plan: Plan, best: Suggestion, on.choose: Prefill) {
  live better = what_if.with_sowing(plan, best.variety, calendar.date_of(best.day))

  <Headline variety={best.variety} day={best.day}>"{helps(best)}."</Headline>
  <ChangeList changes={what_if.changes(plan, @better)}/>
  <PlanButton plan={plan} on.press={on.choose(prefill(best.variety, best.day))}/>
}

view FirstSowing(plan: Plan, first: Opening, on.choose: Prefill, children: view()) {
  <Headline variety={first.variety} day={first.day}>children()</Headline>
  <PlanButton plan={plan} on.press={on.choose(prefill(first.variety, first.day))}/>
}

view Headline(variety: Variety, day: DayNumber, children: view()) {
  <div>
    <p class="headline">{sowing_name(variety, day)}</p>
    <p class="muted">children()</p>
  </div>
}

view PlanButton(plan: Plan, on.press) {
  if plan.free_rows().is_empty() {
    <p class="alert warning">"Every row is taken, so one would have to be freed first."</p>
  } else if plan.may_manage {
    <button on.click={on.press()}>"Plan this sowing…"</button>
  } else {
    <small class="muted">"The nursery manager can add this to the plan."</small>
  }
}

// Up to four of those that follow the best.
view RunnersUp(plan: Plan, suggestions: [Suggestion], on.choose: Prefill) {
  if suggestions.size < 2 { return }

  <details>
    <summary>"Other choices"</summary>
    <ul class="runners-up">
      for other in suggestions[1..min(suggestions.size, 5)] key other.variety.id {
        name = sowing_name(other.variety, other.day)
        <li>
          if plan.may_manage and not plan.free_rows().is_empty() {
            <button class="link" on.click={on.choose(prefill(other.variety, other.day))}>
              {name}
            </button>
          } else {
            <span>{name}</span>
          }
          <small class="muted">{helps(other)}</small>
        </li>
      }
    </ul>
  </details>
}

fn sowing_name(variety: Variety, day: DayNumber) -> Text {
  "{variety.details.name} on {calendar.short(calendar.date_of(day))}"
}

fn helps(suggestion: Suggestion) -> Text {
  "Helps {suggestion.helped.with_noun("cross", "crosses")}"
}

fn prefill(variety: Variety, day: DayNumber) -> Prefill {
  Prefill { variety_id: variety.id, date: calendar.date_of(day) }
}

fn why_none_for_plan(plan: Plan) -> Str {
  if plan.crosses.is_empty() { return "There are no crosses to help yet." }
  if not plan.crosses.any(it => coverage.needs_help(plan, it)) {
    return "No more sowings are needed."
  }

  why_no_day(plan)
    else "No one sowing on the days that are left would cover a cross, or make one safe."
}

fn why_none_for_cross(plan: Plan, cross: Cross) -> Str {
  if not coverage.needs_help(plan, cross) { return "This cross needs no more sowings." }
  why_no_day(plan)
    else "No one sowing on the days that are left would cover this cross, or make it safe."
}

fn why_no_day(plan: Plan) -> Str? {
  if plan.today > plan.season.last_sowing { return "This season's sowing days are over." }
  if plan.weekdays_left().is_empty() { return "None of this season's sowing weekdays is left." }
  none
}
