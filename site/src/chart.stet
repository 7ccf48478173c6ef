// The card that holds the plan's timeline, with its controls.
import ../../share/coverage
import ../../share/flowering { Period }
import ../../share/plan { Cross, Plan, Variety }
import ../../share/what_if
import ./slip_tester { SlipTester }
import ./timeline { Legend, Timeline }

// Only the chosen cross's parents are drawn, or else every variety that's sown or wanted.
fn drawn_varieties(plan: Plan, chosen: Cross?) -> List<Variety> {
  if chosen is some(cross) { return plan.parents(cross) }
  plan.varieties.filter(variety => {
    plan.crosses.any(it => it.has_parent(variety.id))
      or plan.sowings.any(it => it.variety_id == variety.id)
  })
}

// While a parent is slipped, the shading goes by the same sowings as the slider's answer.
fn shaded_days(plan: Plan, cross: Cross, slipping_id: Text?, days_late: Int) -> List<Period> {
  if slipping_id is some(id) and cross.has_parent(id) and days_late != 0 {
    return what_if.shared_if_slipped(plan, cross, id, days_late)
  }

  coverage.shared_days(plan, cross)
}

pub view Chart(plan: Plan, chosen: Cross?, on.open: Text, on.show_all) {
  var shows_growth = false
  var slipping_id: Text? = none
  var days_late = 0
  live varieties = drawn_varieties(plan, chosen)
  live slipped = if @slipping_id is some(id) { what_if.slipped(plan, id, @days_late) } else { plan }
  live marked = if chosen is some(cross) {
    shaded_days(plan, cross, @slipping_id, @days_late)
  } else {
    []
  }

  // A slip that was tried for one cross shouldn't shift the next one's bars.
  task start_afresh {
    restart on chosen?.id

    (@slipping_id, @days_late) = (none, 0)
  }

  <section class="card stack chart" class.one-cross={chosen is not none} id="chart" tabindex="-1">
    <header class="row">
      <h2>{chosen?.name() else "All parents"}</h2>
      if chosen is not none {
        <button class="link" on.click={on.show_all()}>"Show all parents"</button>
      }
      <div class="segmented end" role="group" aria-label="Days to show">
        <button aria-pressed={not @shows_growth} on.click={@shows_growth = false}>
          "Flowering"
        </button>
        <button aria-pressed={@shows_growth} on.click={@shows_growth = true}>"From sowing"</button>
      </div>
    </header>
    <SlipTester
      plan={plan}
      varieties={@varieties}
      variety_id={edit @slipping_id}
      days_late={edit @days_late}
    />
    <Timeline
      plan={@slipped}
      varieties={@varieties}
      axis={timeline.axis_for(plan, plan.sowings, @shows_growth)}
      marked={@marked}
      on.open={on.open(value)}
    />
    <Legend margin={plan.season.margin}/>
  </section>
}
