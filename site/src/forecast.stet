// What a change to the plan would do, shown before it's made.
import ../../share/calendar
import ../../share/details { PlanDate }
import ../../share/flowering
import ../../share/plan { Plan }
import ../../share/what_if { Change }
import ./badges { ChangedStanding }

// What would come of sowing that variety on that date, in place of the sowing `replaces`.
pub view Forecast(plan: Plan, variety_id: Str, date: PlanDate?, replaces: Str = "") {
  variety = plan.variety(variety_id) else return
  day = date else return
  period = flowering.period(variety.details, day.day_number())
  changes =
    what_if.changes(plan, what_if.with_sowing(what_if.without(plan, replaces), variety, day))

  <div class="forecast" role="status">
    <p>"Sown on {calendar.short(day)}, it flowers " <strong>{period.dates()}</strong> "."</p>
    <Consequences changes={changes}/>
  </div>
}

pub view Consequences(changes: [Change]) {
  if changes.is_empty() {
    <p class="muted">"No cross's standing would change, though its shared days might."</p>
  } else {
    <ChangeList changes={changes}/>
  }
}

pub view ChangeList(changes: [Change]) {
  <ul class="changes">
    for change in changes key change.cross.id {
      <li>
        <span class="cross">{change.cross.name()} <small>" {change.cross.breeder}"</small></span>
        <ChangedStanding change={change}/>
      </li>
    }
  </ul>
}
