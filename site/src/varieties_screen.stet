// The season's parent varieties, and how long each takes to flower.
import calls
import fields
import icons { Icon }
import extra/data_table { DataTable }
import widgets/dialog
import widgets/menus
import widgets/toasts
import ../../share/plan { Plan, Variety }
import ../../src/plans
import ../../src/seasons { ListedSeason }
import ../../src/varieties
import ./season_layout { Heading, SeasonShell }
import ./variety_forms { EditVarietyDialog, NewVarietyDialog }

data Line { id: Text, name: Text, days_to_flowering: Int, flowering_days: Int, entered_by: Text }
Line is fields.Fields

fn line(variety: Variety) -> Line {
  Line {
    id: variety.id,
    name: variety.details.name,
    days_to_flowering: variety.details.days_to_flowering,
    flowering_days: variety.details.flowering_days,
    entered_by: variety.entered_by,
  }
}

view VarietiesScreen(season_id: Text) at "/seasons/{season_id}/varieties" in SeasonShell {
  live plan = await Server.plans.get(season_id)
  live all_seasons = await Server.seasons.list()
  live columns = [
    data_table.column("name", "Variety"),
    data_table.column("days_to_flowering", "Days to flowering", numeric: true),
    data_table.column("flowering_days", "Days in flower", numeric: true),
    data_table.column("entered_by", "Entered by"),
    data_table.actions_column("Actions", width: 104),
  ]
  live table = data_table.table(@plan.varieties.map(line), it => it.id, @columns)
  var is_adding = false

  <Heading plan={@plan} title="Varieties">
    <div class="row">
      if @plan.may_manage and @all_seasons.size > 1 {
        <CopyMenu season_id={season_id} others={@all_seasons.filter(it => it.id != season_id)}/>
      }
      <button class="primary" on.click={@is_adding = true}>
        <Icon name={icons.plus}/>
        "Add a variety"
      </button>
    </div>
  </Heading>
  <DataTable table={@table} label="Varieties" empty="Add each parent that you'd like to cross.">
    view cell(row, field) {
      variety = @plan.varieties.first_where(it => it.id == row.id) else return
      match field {
        "name" => <strong>{row.name}</strong>
        "actions" => if variety.may_change { <VarietyButtons plan={@plan} variety={variety}/> }
        else => "{@table.cell_text(row, field)}"
      }
    }
  </DataTable>
  if @is_adding {
    <NewVarietyDialog plan={@plan} on.close={@is_adding = false}/>
  }
}

view CopyMenu(season_id: Text, others: [ListedSeason]) {
  action copy_from(from_id: Text) {
    skip if running

    count = await Server.varieties.copy_all(season_id, from_id)
    if count == 0 {
      return toasts.show("That season has no varieties that this one lacks.")
    }

    toasts.show("Copied {count.with_noun("variety", "varieties")}. Check the days for this season.")
  }

  <menus.Menu>
    view label() { "Copy from…" }
    for other in others {
      <menus.MenuItem on.click={copy_from(other.id)}>{other.details.name}</menus.MenuItem>
    }
  </menus.Menu>
}

view VarietyButtons(plan: Plan, variety: Variety) {
  live name = variety.details.name
  live decision = calls.deciding_on(variety.details)
  var is_editing = false

  <div class="row tight">
    <button class="ghost icon" aria-label="Edit {@name}" on.click={@is_editing = true}>
      <Icon name={icons.pencil}/>
    </button>
    <button
      class="ghost icon"
      aria-label="Remove {@name}"
      on.click={
        if await dialog.confirm("Remove {@name}?", accept: "Remove", is_destructive: true) {
          await Server.varieties.remove(variety.id, @decision.seen)
        }
      }
    >
      <Icon name={icons.trash}/>
    </button>
  </div>
  if @is_editing {
    <EditVarietyDialog plan={plan} variety={variety} on.close={@is_editing = false}/>
  }
}
