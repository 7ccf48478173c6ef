// The drawing of the flowering periods, with a lane for each sowing.
import ../../share/calendar
import ../../share/flowering { Period }
import ../../share/plan { Plan, Sowing, Variety }
import ./axis { Axis }
import ./claim_views { Claimants }

// The days that all of the sowings need. The axis is made apart from the timeline, so that it can
// stay still while the bars are shifted.
pub fn axis_for(plan: Plan, sowings: [Sowing], shows_growth: Bool) -> Axis {
  starts = sowings.map(sowing => {
    if shows_growth { Int(sowing.placement.date.day_number()) } else { sowing.flowering.first }
  })

  first = starts.min() else plan.season.first_sowing.day_number()
  last = sowings.map(it => it.flowering.last).max() else plan.season.last_sowing.day_number()
  axis.around(first, last, spare: 7)
}

// `marked` are days to shade through every lane, such as those that two parents share.
pub view Timeline(plan: Plan, varieties: [Variety], axis: Axis, marked: [Period], on.open: Text) {
  live today = Int(plan.today.day_number())

  <div class="scroller">
    <div class="timeline" style.--weeks="{axis.weeks()}">
      <span class="caption wide-only">"Row and sowing date"</span>
      <div class="overlay" aria-hidden="true">
        for monday in axis.mondays() {
          <span class="monday" style.left="{axis.left(monday)}%">
            {calendar.short(calendar.date_of(monday))}
          </span>
        }
        for run in marked key run.first {
          <span
            class="marked"
            style.left="{axis.left(run.first)}%"
            style.width="{axis.width(run.days())}%"
          ></span>
        }
        if axis.days.has(@today) {
          <span class="today" style.left="{axis.left(@today)}%"><span>"Today"</span></span>
        }
      </div>
      for variety in varieties {
        sowings = plan.sowings.filter(it => it.variety_id == variety.id)
        <div class="variety" role="group" aria-label={variety.details.name}>
          <div class="name">
            <strong>{variety.details.name}</strong>
            <small>"{variety.details.days_to_flowering} days"</small>
          </div>
          <div class="lanes">
            if sowings.is_empty() { <p class="unsown">"No sowing yet"</p> }
            for sowing in sowings {
              <Lane
                sowing={sowing}
                axis={axis}
                margin={plan.season.margin}
                on.open={on.open(sowing.id)}
              />
            }
          </div>
        </div>
      }
    </div>
  </div>
}

view Lane(sowing: Sowing, axis: Axis, margin: Int, on.open) {
  live period = sowing.flowering
  live sown = Int(sowing.placement.date.day_number())

  <button
    class="plain lane {sowing.stage.name}"
    aria-label="Row {sowing.placement.row}, {sowing.variety_name}, flowers {@period.dates()}"
    on.click={on.open()}
  >
    <span class="label">
      <span class="place">"Row {sowing.placement.row}"</span>
      <span class="date">{calendar.short(sowing.placement.date)}</span>
      <Claimants sowing={sowing}/>
      // These aren't beside the bar, which may leave no room on either side.
      <span class="flowers">"Flowers " <span class="dates">{@period.dates()}</span></span>
    </span>
    <span class="track">
      if axis.days.has(@sown) {
        <span
          class="stem"
          style.left="{axis.left(@sown)}%"
          style.width="{axis.width(@period.first - @sown)}%"
        ></span>
      }
      <span
        class="whiskers"
        style.left="{axis.left(@period.first - margin)}%"
        style.width="{axis.width(@period.days() + 2 * margin)}%"
      ></span>
      <span
        class="bar"
        style.left="{axis.left(@period.first)}%"
        style.width="{axis.width(@period.days())}%"
      ></span>
    </span>
  </button>
}

pub view Legend(margin: Int) {
  <p class="legend">
    <span><span class="swatch sown"></span>"Sown"</span>
    <span><span class="swatch planned"></span>"Planned"</span>
    <span>
      <span class="swatch margin"></span>"{margin.with_noun("day", "days")} early or late"
    </span>
    <span><span class="swatch shared"></span>"Shared days"</span>
  </p>
}
