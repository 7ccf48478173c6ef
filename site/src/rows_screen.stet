// The nursery as it lies in the field, with a tile for each row.
import icons { Icon }
import ../../share/calendar
import ../../share/plan { Plan, Sowing }
import ../../src/plans
import ./badges { StageBadge }
import ./claim_views { Claimants }
import ./field_book
import ./season_layout { Heading, SeasonShell }
import ./sowing_dialogs { SowingDialog, SowingDialogs }
import ./sowing_forms { Prefill }

view RowsScreen(season_id: Text) at "/seasons/{season_id}/rows" in SeasonShell {
  live plan = await Server.plans.get(season_id)
  var open: SowingDialog? = none

  <Heading plan={@plan} title="Rows">
    <div class="row">
      <p class="muted">"{@plan.free_rows().size} of {@plan.season.rows} free"</p>
      <button on.click={Files.download(field_book.file(@plan))}>
        <Icon name={icons.download}/>
        "Field book (CSV)"
      </button>
    </div>
  </Heading>
  <ol class="rows">
    for row in 1..=@plan.season.rows {
      <li>
        if @plan.sowing_in(row) is some(sowing) {
          <SowingTile plan={@plan} sowing={sowing} on.open={@open = :panel(sowing.id)}/>
        } else if @plan.may_manage {
          <button
            class="plain tile free"
            aria-label="Plan a sowing in row {row}"
            on.click={@open = :new_sowing(Prefill { row })}
          >
            <span class="row-number">"Row {row}"</span>
            <span class="invitation"><Icon name={icons.plus}/>"Plan a sowing"</span>
          </button>
        } else {
          <div class="tile free">
            <span class="row-number">"Row {row}"</span>
            <span class="invitation">"Free"</span>
          </div>
        }
      </li>
    }
  </ol>
  if not @plan.lost.is_empty() {
    <h2>"Lost this season"</h2>
    <ul class="rows lost">
      for sowing in @plan.lost {
        <li><SowingTile plan={@plan} sowing={sowing} on.open={@open = :panel(sowing.id)}/></li>
      }
    </ul>
  }
  <SowingDialogs plan={@plan} open={edit @open}/>
}

view SowingTile(plan: Plan, sowing: Sowing, on.open) {
  <button
    class="plain tile"
    class.sown={sowing.stage == :sown}
    aria-label="Row {sowing.placement.row}, {sowing.variety_name}"
    on.click={on.open()}
  >
    <span class="top">
      <span class="row-number">"Row {sowing.placement.row}"</span>
      <StageBadge sowing={sowing} today={plan.today}/>
    </span>
    <span class="top"><strong>{sowing.variety_name}</strong><Claimants sowing={sowing}/></span>
    <span class="fact"><Icon name={icons.sprout}/>{calendar.short(sowing.placement.date)}</span>
    if sowing.stage != :lost {
      <span class="fact"><Icon name={icons.wheat}/>"Flowers {sowing.flowering.dates()}"</span>
    }
  </button>
}
