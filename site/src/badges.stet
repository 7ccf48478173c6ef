// The small labels that say where something stands.
import time { Date }
import ../../share/coverage { Standing }
import ../../share/plan { Sowing }

pub view StageBadge(sowing: Sowing, today: Date) {
  match sowing.stage {
    :sown => <span class="badge success">"Sown"</span>
    :lost => <span class="badge danger">"Lost"</span>
    :planned if sowing.is_overdue(today) => <span class="badge danger">"Overdue"</span>
    :planned if sowing.placement.date == today => <span class="badge warning">"Sow today"</span>
    :planned => <span class="badge">"Planned"</span>
  }
}

table tone(standing: Standing) -> Literal {
  :uncovered => "danger"
  :at_risk   => "warning"
  :safe      => "success"
  :passed    => "muted"
  :made      => "hue-2"
}

pub view StandingBadge(standing: Standing) {
  <span class="badge {tone(standing)}">{standing.label}</span>
}
