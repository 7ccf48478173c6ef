// Drawings of what's left of a cross for each day that its female might be early or late.
import ../../share/coverage
import ../../share/plan { Cross, Plan }
import ../../share/words

fn days_left(plan: Plan, cross: Cross, slip: Int) -> Int {
  coverage.shared_if_late(plan, cross, slip).sum(run => run.days())
}

fn describe(cross: Cross, slip: Int, left: Int) -> Text {
  "{cross.female} {words.slip(slip)}: {left.with_noun("shared day", "shared days")}"
}

// This covers just the season's margin, and fits in a line of a table.
pub view SlipStrip(plan: Plan, cross: Cross) {
  live margin: Int = plan.season.margin

  <span class="strip" aria-hidden="true">
    for slip in -@margin..=@margin {
      left = days_left(plan, cross, slip)
      <span
        class="cell"
        class.survives={left > 0}
        class.on-time={slip == 0}
        data-tip={describe(cross, slip, left)}
      ></span>
    }
  </span>
}

// This goes a week each way, and has a bar for the days that would be left.
pub view SlipChart(plan: Plan, cross: Cross) {
  live slips = [-7, -6, -5, -4, -3, -2, -1, 0, 1, 2, 3, 4, 5, 6, 7]
  live most = max(1, @slips.map(slip => days_left(plan, cross, slip)).max() else 0)

  <section class="card stack">
    <hgroup>
      <h2>"Shared days if {cross.female} is early or late"</h2>
      <p>"{coverage.reason(plan, cross)}."</p>
    </hgroup>
    <ol class="bars">
      for slip in @slips {
        left = days_left(plan, cross, slip)
        <li
          class.in-margin={slip.abs() <= plan.season.margin}
          class.lost={left == 0}
          aria-label={describe(cross, slip, left)}
        >
          <span class="count">"{left}"</span>
          <span class="fill" style.height="{4.0 * F64(left) / F64(@most)}rem"></span>
          <span class="offset">
            {if slip > 0 { "+{slip}" } else { "{slip}" }}
          </span>
        </li>
      }
    </ol>
    <p class="ends">
      <span>"{cross.female} early, or {cross.male} late"</span>
      <span>"{cross.female} late, or {cross.male} early"</span>
    </p>
  </section>
}
