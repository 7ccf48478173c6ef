// A manager's request to move a claimed sowing: the form that makes it, and how it's shown.
import calls
import ../../share/calendar
import ../../share/details { PlanDate }
import ../../share/plan { MoveRequest, Plan, Sowing }
import ../../share/words
import ../../src/requests
import ./forecast { MoveForecast }
import ./layout { Field, FormButtons }

pub view RequestForm(plan: Plan, sowing: Sowing, on.close) {
  live decision = calls.deciding_on(sowing.facts())
  var date: PlanDate? = sowing.placement.date

  <form
    on.submit={
      await Server.requests.ask(@decision.seen, form)
      on.close()
    }
  >
    <Field
      label="Proposed date"
      hint="The claimants will see this on their plan, with what it would do to each cross."
      name="date"
      type="date"
      value={edit @date}
      required
      autofocus
    />
    <MoveForecast plan={plan} sowing={sowing} date={@date}/>
    <FormButtons accept="Ask them" on.cancel={on.close()}/>
  </form>
}

pub view OpenRequest(plan: Plan, sowing: Sowing, request: MoveRequest) {
  <section class="stack request">
    <h3>"{request.manager} asks to move this to {calendar.short(request.date)}"</h3>
    <MoveForecast plan={plan} sowing={sowing} date={request.date}/>
    <div class="row">
      <p class="muted">
        if sowing.claimants.is_empty() {
          "Everyone has released it, so it can be moved."
        } else {
          "Waiting for {words.list(sowing.claimant_names())} to release it."
        }
      </p>
      if plan.may_manage {
        <button class="link end" on.click={await Server.requests.withdraw(sowing.id)}>
          "Withdraw the request"
        </button>
      }
    </div>
  </section>
}
