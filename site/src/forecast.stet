// What a change to the plan would do, shown before it's made.
import ../../share/calendar
import ../../share/details { PlanDate }
import ../../share/flowering { Period }
import ../../share/plan { Plan, Sowing }
import ../../share/what_if { Change }
import ./badges { ChangedStanding }

// What would come of a new sowing of that variety on that date.
pub view NewSowingForecast(plan: Plan, variety_id: Text?, date: PlanDate?) {
  id = variety_id else return
  variety = plan.variety(id) else return
  day = date else return

  <Forecast
    date={day}
    period={flowering.period(variety.details, day.day_number())}
    changes={what_if.changes(plan, what_if.with_sowing(plan, variety, day))}
  />
}

// What would come of that sowing going in on that date instead.
pub view MoveForecast(plan: Plan, sowing: Sowing, date: PlanDate?) {
  day = date else return

  <Forecast
    date={day}
    period={sowing.moved_to(day).flowering}
    changes={what_if.changes(plan, what_if.with_moved(plan, sowing.id, day))}
  />
}

view Forecast(date: PlanDate, period: Period, changes: [Change]) {
  <div class="forecast" role="status">
    <p>"Sown on {calendar.short(date)}, it flowers " <strong>{period.dates()}</strong> "."</p>
    <Consequences changes={changes}/>
  </div>
}

pub view Consequences(changes: [Change]) {
  if changes.is_empty() {
    <p class="muted">"No cross's standing would change, though its shared days might."</p>
  } else {
    <ChangeList changes={changes}/>
  }
}

pub view ChangeList(changes: [Change]) {
  <ul class="changes">
    for change in changes key change.cross.id {
      <li>
        <span class="cross">{change.cross.name()} <small>" {change.cross.breeder}"</small></span>
        <ChangedStanding change={change}/>
      </li>
    }
  </ul>
}
