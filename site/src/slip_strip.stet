// A cell for each day that the female might be early or late, filled in if the cross survives that.
import ../../share/coverage
import ../../share/plan { Cross, Plan }
import ../../share/words

fn days_left(plan: Plan, cross: Cross, slip: Int) -> Int {
  coverage.shared_days(plan, cross, slip).sum(run => run.days())
}

fn describe(cross: Cross, slip: Int, left: Int) -> Text {
  "{cross.female} {words.slip(slip)}: {left.with_noun("shared day", "shared days")}"
}

// This covers just the season's margin, and fits in a line of a table.
pub view SlipStrip(plan: Plan, cross: Cross) {
  live margin: Int = plan.season.margin

  <span class="strip" aria-hidden="true">
    for slip in -@margin..=@margin {
      left = days_left(plan, cross, slip)
      <span
        class="cell"
        class.survives={left > 0}
        class.on-time={slip == 0}
        data-tip={describe(cross, slip, left)}
      ></span>
    }
  </span>
}
