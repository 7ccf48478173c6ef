// The panel in which a manager asks for a whole plan, reads it and accepts it.
import icons { Icon }
import widgets/dialog
import widgets/toasts
import ../../share/plan { Plan }
import ../../share/proposal { Proposal }
import ../../src/proposals
import ./layout { Field }
import ./proposal_views { Outlook, SowingsByDate }

// `plan` follows other people's changes. A proposal has its own copy, which doesn't.
pub view ProposalSheet(plan: Plan, on.close) {
  var drawn: Proposal? = none
  var times_drawn = 0

  <dialog.Sheet side={:right} class="proposal-sheet" aria-label="Proposal" on.close={on.close()}>
    <div class="stack">
      <header class="row">
        <h2>"Propose a plan"</h2>
        <button class="ghost icon end" aria-label="Close" on.click={on.close()}>
          <Icon name={icons.x}/>
        </button>
      </header>
      if proposal.obstacle(plan) is some(reason) {
        <p class="alert warning">{reason}</p>
      } else {
        free = plan.free_rows().size
        <form
          id="propose"
          class="limit"
          on.submit={
            @drawn = await Server.proposals.draw(plan.id, form)
            @times_drawn += 1
            Window.focus("proposed")  // A fresh one is asked for from the foot of the last.
          }
        >
          <Field
            label="Most rows to use"
            hint="{free} of {plan.season.rows} free. The nursery sows {plan.season.weekdays.summary()}."
            name="most_rows"
            type="number"
            value="{free}"
            required
          />
          <button class.primary={@drawn is none}>"Propose"</button>
        </form>
      }
      if @drawn is some(drawn) {
        <Review
          key={@times_drawn}
          drawn={drawn}
          can_redraw={proposal.obstacle(plan) is none}
          on.accept={on.close()}
        />
      }
    </div>
  </dialog.Sheet>
}

view Review(drawn: Proposal, can_redraw: Bool, on.accept) {
  var ticks = List.filled(drawn.sowings.size, true)
  var refusal: Text? = none
  live ticked = proposal.placed(drawn.plan, proposal.ticked(drawn.sowings, @ticks))

  fn accept() {
    ids = await Server.proposals.accept(
      proposal.basis(drawn.plan),
      proposal.to_add(@ticked),
    ) catch e {
      if e.code != proposal.out_of_date { fail e }
      @refusal = e.message
      return
    }

    toasts.show("Added {ids.size.with_noun("sowing", "sowings")} to the plan.")
    await on.accept()
  }

  <form class="stack" data-never-store="" on.submit={await accept()}>
    <SowingsByDate drawn={drawn} ticked={@ticked} ticks={edit @ticks}/>
    <Outlook plan={drawn.plan} ticked={@ticked}/>
    if @refusal is some(message) {
      <footer class="refused">
        <p class="alert warning" role="alert">{message}</p>
        if can_redraw {
          <button class="primary" form="propose">"Draw a fresh proposal"</button>
        }
      </footer>
    } else if not drawn.sowings.is_empty() {
      <footer>
        <button class="primary" disabled={@ticked.is_empty()}>
          if @ticked.is_empty() {
            "Nothing to accept"
          } else {
            "Accept {@ticked.size.with_noun("sowing", "sowings")}"
          }
        </button>
      </footer>
    }
  </form>
}
