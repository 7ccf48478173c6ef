// The panel that opens for one sowing, with all that the person may do to it.
import icons { Icon }
import widgets/dialog
import ../../share/calendar
import ../../share/plan { Plan, Sowing }
import ../../share/what_if
import ./badges { StageBadge }
import ./claim_views { ClaimList }
import ./forecast { Consequences }
import ./manager_tools { ManagerTools }
import ./request_views { OpenRequest }

pub view SowingSheet(plan: Plan, id: Text, on.close) {
  live found = plan.sowing(id)

  <dialog.Sheet side={:right} class="sowing-sheet" aria-label="Sowing" on.close={on.close()}>
    <div class="stack">
      <header class="row">
        <h2>{@found?.variety_name else "Sowing"}</h2>
        if @found is some(sowing) { <StageBadge sowing={sowing} today={plan.today}/> }
        <button class="ghost icon end" aria-label="Close" on.click={on.close()}>
          <Icon name={icons.x}/>
        </button>
      </header>
      if @found is some(sowing) {
        <dl class="facts">
          <div><dt>"Row"</dt><dd>"{sowing.placement.row}"</dd></div>
          <div><dt>"Sowing date"</dt><dd>{calendar.short(sowing.placement.date)}</dd></div>
          if sowing.stage != :lost {
            <div><dt>"In flower"</dt><dd>{sowing.flowering.dates()}</dd></div>
          }
        </dl>
        if sowing.request is some(request) {
          <OpenRequest plan={plan} sowing={sowing} request={request}/>
        }
        if sowing.stage == :lost {
          <p class="alert">
            "This was lost, so it covers no cross, and its row can be sown again."
          </p>
        } else {
          <Dependents plan={plan} sowing={sowing}/>
        }
        <ClaimList sowing={sowing}/>
        if plan.may_manage and sowing.stage != :lost {
          <ManagerTools key={sowing.id} plan={plan} sowing={sowing} on.remove={on.close()}/>
        }
      } else {
        <p class="empty">"This sowing has been taken out of the plan."</p>
      }
    </div>
  </dialog.Sheet>
}

view Dependents(plan: Plan, sowing: Sowing) {
  live changes = what_if.changes(plan, what_if.without(plan, sowing.id))

  <section class="stack dependents">
    <h3>"Without this sowing"</h3>
    <Consequences changes={@changes}/>
  </section>
}
