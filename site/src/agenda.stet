// What's waiting for this person, above the plan.
import calls
import icons { Icon }
import ../../share/calendar
import ../../share/coverage
import ../../share/plan { Cross, NewDates, Plan, Sowing }
import ../../src/notices

// What the person has to do about a sowing. An open request doesn't stop it from falling due.
fn sowing_tasks(plan: Plan, sowing: Sowing) -> List<Text> {
  name: Text = "{sowing.variety_name} in row {sowing.placement.row}"
  if sowing.stage == :lost and sowing.is_claimed_by_me() {
    return ["{name} has been lost. Check your crosses, and release it."]
  }

  [request_task(plan, sowing, name), due_task(plan, sowing, name)].filter_map(it => copy it)
}

fn request_task(plan: Plan, sowing: Sowing, name: Str) -> Text? {
  request = try sowing.request
  (planned, asked) = (calendar.short(sowing.placement.date), calendar.short(request.date))
  if sowing.is_claimed_by_me() {
    return "{request.manager} asks you to release {name}, to move it from {planned} to {asked}."
  }

  if not plan.may_manage or not sowing.claimants.is_empty() { return none }
  if plan.can_plan_for(request.date) {
    "{name} has been released, and can move to {asked}."
  } else {
    "{name} has been released, but it can no longer move to {asked}."
  }
}

fn due_task(plan: Plan, sowing: Sowing, name: Str) -> Text? {
  if sowing.is_overdue(plan.today) and (plan.may_manage or sowing.is_claimed_by_me()) {
    return "{name} was due on {calendar.short(sowing.placement.date)}, and isn't marked as sown."
  }

  if not plan.may_manage or sowing.stage != :planned { return none }
  if sowing.placement.date == plan.today { "{name} is due to be sown today." } else { none }
}

// Tells a breeder when one of their crosses can be made within a week.
fn cross_task(plan: Plan, cross: Cross) -> Text? {
  if not cross.is_mine or cross.made_on is not none { return none }
  today = plan.today.day_number()
  runs = coverage.shared_days(plan, cross)
  run = try runs.first_where(it => it.last >= today and it.first <= today + 7)
  "{cross.name()} can be crossed {if run.has(today) { "now" } else { "soon" }}: {run.dates()}."
}

pub view Agenda(plan: Plan, on.open: Text) {
  <ul class="agenda" aria-label="Waiting for you">
    for sowing in plan.sowings {
      was = sowing.was_to_flower else continue
      <Notice
        sowing={sowing}
        dates={NewDates { sowing_id: sowing.id, was, now: sowing.flowering }}
      />
    }
    for sowing in plan.lost + plan.sowings {
      for i, text in sowing_tasks(plan, sowing) key i {
        <li>
          <Icon name={icons.bell}/>
          <span>{text}</span>
          <button
            class="small"
            aria-label="Open row {sowing.placement.row}"
            on.click={on.open(sowing.id)}
          >
            "Open"
          </button>
        </li>
      }
    }
    for cross in plan.crosses {
      text = cross_task(plan, cross) else continue
      <li>
        <Icon name={icons.wheat}/>
        <span>{text}</span>
        <a class="button small" href="/seasons/{plan.id}/crosses/{cross.id}">"Open"</a>
      </li>
    }
  </ul>
}

view Notice(sowing: Sowing, dates: NewDates) {
  live decision = calls.deciding_on(dates)
  live row = sowing.placement.row

  <li class="notice">
    <Icon name={icons.calendar_clock}/>
    <span>
      "{sowing.variety_name} in row {@row} was to flower on {dates.was.dates()}, "
      "and now will on {dates.now.dates()}."
    </span>
    <button
      class="small"
      aria-label="Dismiss the notice for row {@row}"
      on.click={await Server.notices.dismiss(@decision.seen)}
    >
      "Dismiss"
    </button>
  </li>
}
