// What a manager can do to a sowing, at the foot of its panel.
import calls
import icons { Icon }
import widgets/dialog
import ../../share/plan { Plan, Sowing }
import ../../share/words
import ../../src/sowings
import ./request_views { RequestForm }
import ./sowing_forms { MarkSownForm, MoveForm }

type Tool = move | ask | mark_sown

pub view ManagerTools(plan: Plan, sowing: Sowing, on.remove) {
  live decision = calls.deciding_on(sowing.facts())
  var tool: Tool? = none

  fn remove() {
    question: Text = "Take {sowing.variety_name} out of row {sowing.placement.row}?"
    if await dialog.confirm(question, accept: "Take it out", is_destructive: true) {
      await Server.sowings.remove(@decision.seen)
      await on.remove()
    }
  }

  fn mark_lost() {
    question: Text = "Is {sowing.variety_name} in row {sowing.placement.row} lost?"
    detail = "It will cover no cross, and its row will be free. This can't be undone."
    if await dialog.confirm(question, detail, accept: "It's lost", is_destructive: true) {
      await Server.sowings.mark_lost(@decision.seen)
    }
  }

  <section class="stack">
    <h3>"Manage"</h3>
    match @tool {
      some(:move) => <MoveForm plan={plan} sowing={sowing} on.close={@tool = none}/>
      some(:ask) => <RequestForm plan={plan} sowing={sowing} on.close={@tool = none}/>
      some(:mark_sown) => <MarkSownForm plan={plan} sowing={sowing} on.close={@tool = none}/>
      none if sowing.stage == :planned => {
        <div class="row">
          // A claimed sowing can only be sown on its own date, so that has to have come.
          if sowing.claimants.is_empty() or sowing.placement.date <= plan.today {
            <button on.click={@tool = :mark_sown}>
              <Icon name={icons.sprout}/>"Mark as sown…"
            </button>
          }
          if sowing.claimants.is_empty() {
            <button on.click={@tool = :move}>"Move…"</button>
            <button class="ghost" on.click={await remove()}>"Remove"</button>
          } else {
            <button on.click={@tool = :ask}>"Ask to move…"</button>
          }
        </div>
        if not sowing.claimants.is_empty() {
          <p class="muted">
            "It can't be moved until it's released by {words.list(sowing.claimant_names())}."
          </p>
        }
      }
      none => {
        <p class="muted">"This is in the ground, so its date and its row are fixed."</p>
        <div><button on.click={await mark_lost()}>"Mark as lost…"</button></div>
      }
    }
  </section>
}
