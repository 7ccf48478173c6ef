// A season's first screen: the flowering periods, beside the crosses that depend on them.
import icons { Icon }
import ../../share/coverage { Standing }
import ../../share/plan { Cross, Plan, Variety }
import ../../src/plans
import ./badges { StandingBadge }
import ./season_layout { Heading, SeasonShell }
import ./sowing_forms { NewSowingDialog, Proposal }
import ./sowing_sheet { SowingSheet }
import ./timeline { Legend, Timeline }

view PlanScreen(season_id: Text) at "/seasons/{season_id}" in SeasonShell {
  live plan = await Server.plans.get(season_id)
  var chosen_id = ""
  var open_id: Text? = none
  var proposal: Proposal? = none

  <Heading plan={@plan} title="Flowering plan">
    if @plan.may_manage and not @plan.varieties.is_empty() {
      <button class="primary" on.click={@proposal = Proposal {}}>
        <Icon name={icons.plus}/>
        "Plan a sowing"
      </button>
    }
  </Heading>
  if @plan.crosses.is_empty() and @plan.sowings.is_empty() {
    <FirstSteps plan={@plan}/>
  } else {
    <Totals plan={@plan}/>
    <div class="board">
      <Chart
        plan={@plan}
        chosen={@plan.cross(@chosen_id)}
        on.open={@open_id = value}
        on.show_all={@chosen_id = ""}
      />
      <aside class="stack">
        <CrossList plan={@plan} chosen_id={edit @chosen_id}/>
      </aside>
    </div>
  }
  if @open_id is some(id) {
    <SowingSheet plan={@plan} id={id} on.close={@open_id = none}/>
  }
  if @proposal is some(proposal) {
    <NewSowingDialog plan={@plan} proposal={proposal} on.close={@proposal = none}/>
  }
}

view FirstSteps(plan: Plan) {
  <div class="card stack first-steps">
    <h2>"Nothing is planned for this season yet"</h2>
    <ol>
      <li>
        <a href="/seasons/{plan.id}/varieties">"Add the varieties"</a>
        ", with each one's days from sowing to flowering."
      </li>
      <li><a href="/seasons/{plan.id}/crosses">"Add the crosses"</a> " that you want to make."</li>
      <li>"The nursery manager plans the sowings, and their flowering periods are drawn here."</li>
    </ol>
  </div>
}

view Totals(plan: Plan) {
  live standings = plan.crosses.map(cross => coverage.standing(plan, cross))

  <dl class="stats">
    for standing in Standing.all {
      count = @standings.count(it => it == standing)
      if count > 0 or standing is :uncovered | :at_risk | :safe {
        <div class="total-{standing.name}"><dt>{standing.label}</dt><dd>"{count}"</dd></div>
      }
    }
    <div><dt>"Free rows"</dt><dd>"{plan.free_rows().size} of {plan.season.rows}"</dd></div>
  </dl>
}

// Only the chosen cross's parents are drawn, or else every variety that's sown or wanted.
fn drawn_varieties(plan: Plan, chosen: Cross?) -> List<Variety> {
  if chosen is some(cross) { return plan.parents(cross) }
  plan.varieties.filter(variety => {
    plan.crosses.any(it => it.has_parent(variety.id))
      or plan.sowings.any(it => it.variety_id == variety.id)
  })
}

view Chart(plan: Plan, chosen: Cross?, on.open: Text, on.show_all) {
  var shows_growth = false
  live marked = if chosen is some(cross) { coverage.shared_days(plan, cross) } else { [] }

  <section class="card stack chart">
    <header class="row">
      <h2>{chosen?.name() else "All parents"}</h2>
      if chosen is not none {
        <button class="link" on.click={on.show_all()}>"Show all parents"</button>
      }
      <div class="segmented end" role="group" aria-label="Days to show">
        <button aria-pressed={not @shows_growth} on.click={@shows_growth = false}>
          "Flowering"
        </button>
        <button aria-pressed={@shows_growth} on.click={@shows_growth = true}>"From sowing"</button>
      </div>
    </header>
    <Timeline
      plan={plan}
      varieties={drawn_varieties(plan, chosen)}
      axis={timeline.axis_for(plan, plan.sowings, @shows_growth)}
      marked={@marked}
      on.open={on.open(value)}
    />
    <Legend margin={plan.season.margin}/>
  </section>
}

view CrossList(plan: Plan, edit chosen_id: Text) {
  var only_mine = false
  live shown = plan.crosses
    .filter(cross => cross.is_mine or not @only_mine)
    .sorted_by(cross => Int(coverage.standing(plan, cross)))

  <section class="card stack cross-list">
    <header class="row">
      <h2>"Crosses"</h2>
      <label class="end">
        <input type="checkbox" role="switch" checked={edit @only_mine}/>"Only mine"
      </label>
    </header>
    if @shown.is_empty() {
      <p class="muted">"None yet. " <a href="/seasons/{plan.id}/crosses">"Add a cross"</a></p>
    }
    <ul>
      for cross in @shown {
        is_chosen = cross.id == @chosen_id
        <li class.chosen={is_chosen}>
          <button
            class="plain"
            aria-label="Draw {cross.name()}, for {cross.breeder}"
            aria-pressed={is_chosen}
            on.click={@chosen_id = if is_chosen { "" } else { cross.id }}
          >
            <strong>{cross.name()}</strong>
            <StandingBadge standing={coverage.standing(plan, cross)}/>
            <small>"{cross.breeder} · {coverage.reason(plan, cross)}"</small>
          </button>
        </li>
      }
    </ul>
  </section>
}
