// The small labels that say where something stands.
import time { Date }
import ../../share/plan { Sowing }

pub view StageBadge(sowing: Sowing, today: Date) {
  match sowing.stage {
    :sown => <span class="badge success">"Sown"</span>
    :planned if sowing.is_overdue(today) => <span class="badge danger">"Overdue"</span>
    :planned if sowing.placement.date == today => <span class="badge warning">"Sow today"</span>
    :planned => <span class="badge">"Planned"</span>
  }
}
