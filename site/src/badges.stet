// The small labels that say where something stands.
import icons { Icon }
import time { Date }
import ../../share/calendar
import ../../share/coverage { Standing }
import ../../share/overdue
import ../../share/plan { Cross, Plan, Sowing }
import ../../share/what_if { Change }

pub view StageBadge(sowing: Sowing, today: Date) {
  match sowing.stage {
    :sown => <span class="badge success">"Sown"</span>
    :lost => <span class="badge danger">"Lost"</span>
    :planned if sowing.is_overdue(today) => <span class="badge danger">"Overdue"</span>
    :planned if sowing.placement.date == today => <span class="badge warning">"Sow today"</span>
    :planned => <span class="badge">"Planned"</span>
  }
}

table tone(standing: Standing) -> Literal {
  :uncovered => "danger"
  :at_risk   => "warning"
  :safe      => "success"
  :passed    => "muted"
  :made      => "hue-2"
}

// This is private, so that no screen can draw a standing without its warning.
view StandingBadge(standing: Standing) {
  <span class="badge {tone(standing)}">{standing.label}</span>
}

// A cross's standing, with a warning if that depends on overdue sowings.
pub view CrossStanding(plan: Plan, cross: Cross) {
  <StandingBadge standing={coverage.standing(plan, cross)}/>
  <OverdueWarning lead="Counts on" sowings={overdue.counted_on(plan, cross)}/>
}

pub view ChangedStanding(change: Change) {
  <span class="verdicts">
    if change.from == change.to {
      <small>"Stays "</small>
    } else {
      <StandingBadge standing={change.from}/>
      <Icon name={icons.arrow_right}/>
      <span class="sr-only">" becomes "</span>
    }
    <StandingBadge standing={change.to}/>
  </span>
  <OverdueWarning lead="At present it counts on" sowings={change.from_overdue}/>
  <OverdueWarning lead="Afterward it would count on" sowings={change.to_overdue}/>
  if change.from == change.to {
    <small class="fallback">
      "Without what's overdue, it would then read “{change.fallback.label}”."
    </small>
  }
}

pub view OverdueWarning(lead: Str, sowings: [Sowing]) {
  if sowings.is_empty() { return }

  rows = sowings.map(it => {
    Text("row {it.placement.row}, which was due on {calendar.short(it.placement.date)}")
  })

  subject = if sowings.size == 1 { "It isn't" } else { "They aren't" }

  <span class="overdue">"{lead} {rows.join(", and ")}. {subject} marked as sown."</span>
}
