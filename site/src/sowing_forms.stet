// The manager's forms, which plan a sowing, move one and mark one as sown.
import calls
import editing { Draft }
import time { Date }
import widgets/dialog
import ../../share/details { PlanDate }
import ../../share/plan { Plan, Sowing }
import ../../src/sowings
import ./forecast { MoveForecast, NewSowingForecast }
import ./layout { Field, FormButtons }
import ./variety_forms { VarietyOptions }

// What the form for a new sowing starts with.
pub data Prefill { variety_id: Text? = none, row: Int? = none, date: Date? = none }

pub view NewSowingDialog(plan: Plan, prefill: Prefill, on.close) {
  var variety_id = prefill.variety_id
  var date: PlanDate? = PlanDate.of(prefill.date else plan.next_sowing_day())

  // This stays put if someone else takes the row meanwhile, so that the server can say so.
  var first_row = prefill.row else plan.free_rows().first() else 1

  <dialog.Dialog aria-label="Plan a sowing" on.close={on.close()}>
    // allow(unchecked-edit): this only adds, and its fields start from suggestions.
    <form
      on.submit={
        _ = await Server.sowings.add(form)
        on.close()
      }
    >
      <h2>"Plan a sowing"</h2>
      <label>
        "Variety"
        <select name="variety_id" value={edit @variety_id} required autofocus>
          <VarietyOptions plan={plan}/>
        </select>
      </label>
      <div class="pair">
        <Field label="Sowing date" name="date" type="date" value={edit @date} required/>
        <Field label="Row" name="row" type="number" value="{@first_row}" required/>
      </div>
      if @date is some(day) and day <= plan.today {
        <label><input type="checkbox" name="is_sown"/>"It's already sown, so fix its date"</label>
      }
      <NewSowingForecast plan={plan} variety_id={@variety_id} date={@date}/>
      <FormButtons accept="Add to the plan" on.cancel={on.close()}/>
    </form>
  </dialog.Dialog>
}

pub view MoveForm(plan: Plan, sowing: Sowing, on.close) {
  var draft = Draft.of(sowing.placement).preset((edit to) => {
    if sowing.request is some(request) and plan.can_plan_for(request.date) {
      to.date.set(request.date)
    }
  })

  <form
    edits={edit @draft}
    key={sowing.id}
    on.submit={
      await Server.sowings.move(sowing.id, form)
      on.close()
    }
  >
    <div class="pair">
      <Field label="Sowing date" type="date" value={edit @draft.date} required autofocus/>
      <Field label="Row" type="number" value={edit @draft.row} required/>
    </div>
    <MoveForecast plan={plan} sowing={sowing} date={@draft.date.value()}/>
    <FormButtons accept="Move it" on.cancel={on.close()}/>
  </form>
}

// If a released sowing was asked for on a day that has come, it may have gone in on either day.
// The date can't be corrected afterward, so the manager has to say which.
fn likely_day_sown(plan: Plan, sowing: Sowing) -> PlanDate? {
  if sowing.claimants.is_empty()
      and sowing.request is some(request)
      and request.date <= plan.today {
    return none
  }

  PlanDate.of(min(sowing.placement.date, plan.today))
}

pub view MarkSownForm(plan: Plan, sowing: Sowing, on.close) {
  live decision = calls.deciding_on(sowing.facts())
  var date: PlanDate? = likely_day_sown(plan, sowing)

  <form
    on.submit={
      await Server.sowings.mark_sown(@decision.seen, form)
      on.close()
    }
  >
    <Field
      label="Sown on"
      hint="Once it's marked as sown, its date and its row can't be changed."
      name="date"
      type="date"
      value={edit @date}
      required
      autofocus
    />
    <MoveForecast plan={plan} sowing={sowing} date={@date}/>
    <FormButtons accept="Mark as sown" on.cancel={on.close()}/>
  </form>
}
