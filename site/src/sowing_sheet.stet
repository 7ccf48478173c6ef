// The panel that opens for one sowing, with all that the person may do to it.
import calls
import icons { Icon }
import widgets/dialog
import ../../share/calendar
import ../../share/plan { Plan, Sowing }
import ../../share/what_if
import ../../share/words
import ../../src/sowings
import ./badges { StageBadge }
import ./claim_views { ClaimList }
import ./forecast { ChangeList }
import ./request_views { OpenRequest, RequestForm }
import ./sowing_forms { MarkSownForm, MoveForm }

pub view SowingSheet(plan: Plan, id: Text, on.close) {
  live found = plan.sowing(id)

  <dialog.Sheet side={:right} class="sowing-sheet" aria-label="Sowing" on.close={on.close()}>
    <div class="stack">
      <header class="row">
        <h2>{@found?.variety_name else "Sowing"}</h2>
        if @found is some(sowing) { <StageBadge sowing={sowing} today={plan.today}/> }
        <button class="ghost icon end" aria-label="Close" on.click={on.close()}>
          <Icon name={icons.x}/>
        </button>
      </header>
      if @found is some(sowing) {
        <dl class="facts">
          <div><dt>"Row"</dt><dd>"{sowing.placement.row}"</dd></div>
          <div><dt>"Sowing date"</dt><dd>{calendar.short(sowing.placement.date)}</dd></div>
          <div><dt>"In flower"</dt><dd>{sowing.flowering.dates()}</dd></div>
        </dl>
        if sowing.request is some(request) {
          <OpenRequest plan={plan} sowing={sowing} request={request}/>
        }
        <Dependents plan={plan} sowing={sowing}/>
        <ClaimList sowing={sowing}/>
        if plan.may_manage {
          <ManagerTools key={sowing.id} plan={plan} sowing={sowing} on.remove={on.close()}/>
        }
      } else {
        <p class="empty">"This sowing has been taken out of the plan."</p>
      }
    </div>
  </dialog.Sheet>
}

view Dependents(plan: Plan, sowing: Sowing) {
  live changes = what_if.changes(plan, what_if.without(plan, sowing.id))

  <section class="stack dependents">
    <h3>"Without this sowing"</h3>
    if @changes.is_empty() {
      <p class="muted">"No cross would be worse off."</p>
    } else {
      <ChangeList changes={@changes}/>
    }
  </section>
}

type Tool = move | ask | mark_sown

view ManagerTools(plan: Plan, sowing: Sowing, on.remove) {
  live decision = calls.deciding_on(sowing.facts())
  var tool: Tool? = none

  fn remove() {
    question: Text = "Take {sowing.variety_name} out of row {sowing.placement.row}?"
    if await dialog.confirm(question, accept: "Take it out", is_destructive: true) {
      await Server.sowings.remove(@decision.seen)
      await on.remove()
    }
  }

  <section class="stack">
    <h3>"Manage"</h3>
    match @tool {
      some(:move) => <MoveForm plan={plan} sowing={sowing} on.close={@tool = none}/>
      some(:ask) => <RequestForm plan={plan} sowing={sowing} on.close={@tool = none}/>
      some(:mark_sown) => <MarkSownForm plan={plan} sowing={sowing} on.close={@tool = none}/>
      none if sowing.stage == :planned => {
        <div class="row">
          // A claimed sowing can only be sown on its own date, so that has to have come.
          if sowing.claimants.is_empty() or sowing.placement.date <= plan.today {
            <button on.click={@tool = :mark_sown}>
              <Icon name={icons.sprout}/>"Mark as sown…"
            </button>
          }
          if sowing.claimants.is_empty() {
            <button on.click={@tool = :move}>"Move…"</button>
            <button class="ghost" on.click={await remove()}>"Remove"</button>
          } else {
            <button on.click={@tool = :ask}>"Ask to move…"</button>
          }
        </div>
        if not sowing.claimants.is_empty() {
          <p class="muted">
            "It can't be moved until it's released by {words.list(sowing.claimant_names())}."
          </p>
        }
      }
      none => <p class="muted">"This is in the ground, so its date and its row are fixed."</p>
    }
  </section>
}
