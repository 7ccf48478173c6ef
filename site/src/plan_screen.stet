// A season's first screen: the flowering periods, beside the crosses that depend on them.
import icons { Icon }
import ../../share/coverage
import ../../share/details { PlanDate }
import ../../share/plan { Plan }
import ../../share/proposal
import ../../share/put_off
import ../../src/plans
import ./advice_card { PlanAdvice }
import ./agenda { Agenda }
import ./badges { CrossStanding }
import ./chart { Chart }
import ./proposal_sheet { ProposalSheet }
import ./put_off_dialog { PutOffDialog }
import ./season_layout { Heading, SeasonShell }
import ./sowing_dialogs { SowingDialog, SowingDialogs }
import ./sowing_forms { Prefill }

view PlanScreen(season_id: Text) at "/seasons/{season_id}" in SeasonShell {
  live plan = await Server.plans.get(season_id)
  var chosen_id: Text? = none
  var open: SowingDialog? = none
  var is_proposing = false
  var day_to_put_off: PlanDate? = none

  <Heading plan={@plan} title="Flowering plan">
    if @plan.may_manage {
      <div class="row">
        if put_off.days(@plan).first() is some(day) {
          <button on.click={@day_to_put_off = day}>
            <Icon name={icons.cloud_rain}/>
            "Put off a day"
          </button>
        } else {
          <p class="muted">"No sowing is planned, so there's nothing to put off."</p>
        }
        if not @plan.varieties.is_empty() {
          if proposal.obstacle(@plan) is some(reason) {
            <p class="muted">{reason}</p>
          } else {
            <button on.click={@is_proposing = true}>
              <Icon name={icons.calendar_check}/>
              "Propose a plan"
            </button>
          }
          <button class="primary" on.click={@open = :new_sowing(Prefill {})}>
            <Icon name={icons.plus}/>
            "Plan a sowing"
          </button>
        }
      </div>
    }
  </Heading>
  if @plan.crosses.is_empty() and @plan.sowings.is_empty() {
    <FirstSteps plan={@plan}/>
  } else {
    <Agenda plan={@plan} on.open={@open = :panel(value)}/>
    <Totals plan={@plan}/>
    <div class="board">
      <Chart
        plan={@plan}
        chosen={if @chosen_id is some(id) { @plan.cross(id) } else { none }}
        on.open={@open = :panel(value)}
        on.show_all={@chosen_id = none}
      />
      <aside class="stack">
        <PlanAdvice plan={@plan} on.choose={@open = :new_sowing(value)}/>
        <CrossList plan={@plan} chosen_id={edit @chosen_id}/>
      </aside>
    </div>
  }
  <SowingDialogs plan={@plan} open={edit @open}/>
  if @is_proposing {
    <ProposalSheet plan={@plan} on.close={@is_proposing = false}/>
  }
  if @day_to_put_off is some(day) {
    <PutOffDialog plan={@plan} first_day={day} on.close={@day_to_put_off = none}/>
  }
}

view FirstSteps(plan: Plan) {
  <div class="card stack first-steps">
    <h2>"Nothing is planned for this season yet"</h2>
    <ol>
      <li>
        <a href="/seasons/{plan.id}/varieties">"Add the varieties"</a>
        ", with each one's days from sowing to flowering."
      </li>
      <li><a href="/seasons/{plan.id}/crosses">"Add the crosses"</a> " that you want to make."</li>
      <li>"The nursery manager plans the sowings, and their flowering periods are drawn here."</li>
    </ol>
  </div>
}

view Totals(plan: Plan) {
  live standings = coverage.standings(plan)

  <dl class="stats">
    for standing in coverage.totaled(@standings) {
      count = @standings.count(it => it == standing)
      <div class="total-{standing.name}"><dt>{standing.label}</dt><dd>"{count}"</dd></div>
    }
    <div><dt>"Free rows"</dt><dd>"{plan.free_rows().size} of {plan.season.rows}"</dd></div>
  </dl>
}

view CrossList(plan: Plan, edit chosen_id: Text?) {
  var only_mine = false
  live shown = plan.crosses
    .filter(cross => cross.is_mine or not @only_mine)
    .sorted_by(cross => Int(coverage.standing(plan, cross)))

  <section class="card stack cross-list">
    <header class="row">
      <h2>"Crosses"</h2>
      <label class="end">
        <input type="checkbox" role="switch" checked={edit @only_mine}/>"Only mine"
      </label>
    </header>
    if @shown.is_empty() {
      <p class="muted">"None yet. " <a href="/seasons/{plan.id}/crosses">"Add a cross"</a></p>
    }
    <ul>
      for cross in @shown {
        is_chosen = cross.id == @chosen_id
        <li class.chosen={is_chosen}>
          <button
            class="plain"
            aria-label="Draw {cross.name()}, for {cross.breeder}"
            aria-pressed={is_chosen}
            on.click={
              @chosen_id = if is_chosen { none } else { cross.id }
              Window.focus("chart")  // On a phone it's out of sight, above the list.
            }
          >
            <strong>{cross.name()}</strong>
            <CrossStanding plan={plan} cross={cross}/>
            <small>"{cross.breeder} · {coverage.reason(plan, cross)}"</small>
          </button>
          <a
            class="button ghost icon small"
            href="/seasons/{plan.id}/crosses/{cross.id}"
            aria-label="Open {cross.name()}, for {cross.breeder}"
          >
            <Icon name={icons.chevron_right}/>
          </a>
        </li>
      }
    </ul>
  </section>
}
