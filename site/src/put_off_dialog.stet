// The dialog in which a manager puts off a day's sowings, and first sees what that would do.
import calls
import icons { Icon }
import widgets/dialog
import widgets/toasts
import ../../share/calendar
import ../../share/details { PlanDate }
import ../../share/plan { Plan }
import ../../share/put_off
import ../../share/what_if
import ../../share/words
import ../../src/sowing_days
import ./forecast { Consequences }
import ./layout { Field, FormButtons }

pub view PutOffDialog(plan: Plan, first_day: PlanDate, on.close) {
  var day = first_day

  // Her choice stays on offer if someone else empties that day, so that a press can't move another.
  live days = Set.of(put_off.days(plan) + [@day]).into_list().sorted_by(it => it.day_number())

  <dialog.Dialog aria-label="Put off a day" on.close={on.close()}>
    <div class="stack" data-never-store="">
      <h2>"Put off a day"</h2>
      <label>
        "Day to put off"
        <select value={edit @day} autofocus>
          for offered in @days {
            <option value="{offered}">{calendar.short(offered)}</option>
          }
        </select>
      </label>
      <DayForm key={@day} plan={plan} day={@day} on.close={on.close()}/>
    </div>
  </dialog.Dialog>
}

// This starts over for each day, so only a change to that day's sowings stops her press.
view DayForm(plan: Plan, day: PlanDate, on.close) {
  live decision = calls.deciding_on(put_off.listed(plan, day))
  var date: PlanDate? = put_off.first_date(plan, day)

  fn send(to: PlanDate) {
    count = await Server.sowing_days.put_off(plan.id, day, @decision.seen, to) catch e {
      if e.code != "changed_elsewhere" { fail e }
      fail calls.invalid(put_off.out_of_date(day))
    }

    toasts.show("Moved {count.with_noun("sowing", "sowings")} to {calendar.short(to)}.")
    await on.close()
  }

  <form on.submit={if @date is some(date) { await send(date) }}>
    <Field label="New date" name="date" type="date" value={edit @date} required/>
    <Preview plan={plan} day={day} date={@date}/>
    <FormButtons accept="Put it off" on.cancel={on.close()}/>
  </form>
}

view Preview(plan: Plan, day: PlanDate, date: PlanDate?) {
  live moving = put_off.moving(plan, day)
  live obstacle = if date is some(to) {
    put_off.obstacle(plan, day, to)
  } else {
    some(Text("Choose a new date to see what would change."))
  }

  live new_date = if @obstacle is none { date } else { none }

  <div class="stack preview" role="status">
    if @moving.is_empty() {
      <p class="alert warning">"There's no sowing on {calendar.short(day)} that can be moved."</p>
    } else {
      <section class="stack">
        <h3>"Sowings that will move"</h3>
        <ul class="moving">
          for sowing in @moving {
            <li>
              <strong>"{sowing.variety_name} in row {sowing.placement.row}"</strong>
              <span>
                "Flowers {sowing.flowering.dates()}"
                if @new_date is some(to) {
                  <Icon name={icons.arrow_right}/>
                  <span class="sr-only">" becomes "</span>
                  <b>{sowing.moved_to(to).flowering.dates()}</b>
                }
              </span>
            </li>
          }
        </ul>
      </section>
    }
    for sowing in put_off.staying(plan, day) {
      <p class="alert warning staying">
        "{sowing.variety_name} in row {sowing.placement.row} stays on {calendar.short(day)}. "
        "It can't be moved until it's released by {words.list(sowing.claimant_names())}."
      </p>
    }
    if @moving.is_empty() { return }
    if @obstacle is some(reason) { <p class="muted">{reason}</p> }
    if @new_date is some(to) {
      <section class="stack">
        <h3>"Crosses"</h3>
        <Consequences changes={what_if.changes(plan, put_off.after(plan, day, to))}/>
      </section>
    }
  </div>
}
