// One cross: when its parents flower, what it would survive, and the sowings to claim for it.
import icons { Icon }
import router
import widgets/dialog
import ../../share/calendar
import ../../share/coverage
import ../../share/details { NoteText }
import ../../share/overdue
import ../../share/plan { Cross, Plan, Sowing }
import ../../share/what_if
import ../../src/crosses
import ../../src/notes
import ../../src/plans
import ./advice_card { CrossAdvice }
import ./badges { CrossStanding, OverdueWarning, StageBadge }
import ./claim_views { ClaimButton, Claimants }
import ./note_card { NoteCard }
import ./season_layout { Heading, SeasonShell }
import ./slip_strip { SlipChart }
import ./sowing_dialogs { SowingDialog, SowingDialogs }
import ./timeline { Legend, Timeline }

view CrossScreen(
  season_id: Text,
  cross_id: Text,
) at "/seasons/{season_id}/crosses/{cross_id}" in SeasonShell {
  live plan = await Server.plans.get(season_id)
  live note = await Server.notes.text_of(cross_id)

  if @plan.cross(cross_id) is some(cross) {
    <CrossDetails key={cross.id} plan={@plan} cross={cross} note={@note}/>
  } else {
    <h1>"That cross has been withdrawn."</h1>
    <a href="/seasons/{season_id}/crosses">"See the other crosses"</a>
  }
}

view CrossDetails(plan: Plan, cross: Cross, note: NoteText) {
  live sowings = plan.sowings.filter(it => cross.has_parent(it.variety_id))
  var open: SowingDialog? = none

  <Heading plan={plan} title={cross.name()}>
    if cross.is_mine { <OwnerButtons season_id={plan.id} cross={cross}/> }
  </Heading>
  <dl class="facts">
    <div><dt>"Standing"</dt><dd><CrossStanding plan={plan} cross={cross}/></dd></div>
    <div><dt>"Shared days"</dt><dd>{coverage.shared_dates(plan, cross)}</dd></div>
    <div><dt>"Breeder"</dt><dd>{cross.breeder}</dd></div>
    if cross.made_on is some(date) {
      <div><dt>"Made on"</dt><dd>{calendar.short(date)}</dd></div>
    }
  </dl>
  <div class="board">
    <div class="stack">
      <section class="card stack">
        <h2>"When the parents flower"</h2>
        <Timeline
          plan={plan}
          varieties={plan.parents(cross)}
          axis={timeline.axis_for(plan, @sowings, shows_growth: false)}
          marked={coverage.shared_days(plan, cross)}
          on.open={@open = :panel(value)}
        />
        <Legend margin={plan.season.margin}/>
      </section>
      <SlipChart plan={plan} cross={cross}/>
      if not @sowings.is_empty() {
        <section class="card stack">
          <hgroup>
            <h2>"Sowings"</h2>
            <p>
              "Claim those that you're counting on, and they can't be moved until you release them."
            </p>
          </hgroup>
          <ul class="list">
            for sowing in @sowings {
              <SowingLine plan={plan} cross={cross} sowing={sowing}/>
            }
          </ul>
        </section>
      }
    </div>
    <aside class="stack">
      <CrossAdvice plan={plan} cross={cross} on.choose={@open = :new_sowing(value)}/>
      if cross.is_mine { <NoteCard cross_id={cross.id} text={note}/> }
    </aside>
  </div>
  <SowingDialogs plan={plan} open={edit @open}/>
}

view OwnerButtons(season_id: Str, cross: Cross) {
  fn withdraw() {
    detail = "Its note goes with it. Your claims on sowings stay until you release them."
    if await dialog.confirm(
      "Withdraw {cross.name()}?",
      detail,
      accept: "Withdraw it",
      is_destructive: true,
    ) {
      await Server.crosses.withdraw(cross.id)
      router.replace("/seasons/{season_id}/crosses")
    }
  }

  <div class="row">
    <button class="ghost" on.click={await withdraw()}>"Withdraw"</button>
    if cross.made_on is none {
      <button on.click={await Server.crosses.set_made(cross.id, true)}>
        <Icon name={icons.check}/>
        "Mark as made"
      </button>
    } else {
      <button on.click={await Server.crosses.set_made(cross.id, false)}>
        "Not made after all"
      </button>
    }
  </div>
}

view SowingLine(plan: Plan, cross: Cross, sowing: Sowing) {
  live played = what_if.part_played(plan, cross, sowing)

  <li>
    <div>
      "{sowing.variety_name} in row {sowing.placement.row}, {calendar.short(sowing.placement.date)}"
      <small>{@played.words}</small>
      if @played == :spare {
        <OverdueWarning
          lead="It would then count on"
          sowings={overdue.counted_on(what_if.without(plan, sowing.id), cross)}
        />
      }
    </div>
    <Claimants sowing={sowing}/>
    <StageBadge sowing={sowing} today={plan.today}/>
    <ClaimButton sowing={sowing}/>
  </li>
}
