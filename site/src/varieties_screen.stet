// The season's parent varieties, and how long each takes to flower.
import calls { Seen }
import fields
import icons { Icon }
import extra/data_table { DataTable }
import widgets/dialog
import widgets/menus
import widgets/toasts
import ../../share/details { VarietyDetails }
import ../../share/plan { Variety }
import ../../src/plans
import ../../src/seasons { ListedSeason }
import ../../src/varieties
import ./season_layout { Heading, SeasonShell }
import ./variety_forms { EditVarietyDialog, NewVarietyDialog }

data Line { id: Text, name: Text, days_to_flowering: Int, flowering_days: Int, entered_by: Text }
Line is fields.Fields

fn line(variety: Variety) -> Line {
  Line {
    id: variety.id,
    name: variety.details.name,
    days_to_flowering: variety.details.days_to_flowering,
    flowering_days: variety.details.flowering_days,
    entered_by: variety.entered_by,
  }
}

data Removal { id: Text, seen: Seen<VarietyDetails> }

view VarietiesScreen(season_id: Text) at "/seasons/{season_id}/varieties" in SeasonShell {
  live plan = await Server.plans.get(season_id)
  live all_seasons = await Server.seasons.list()
  live columns = [
    data_table.column("name", "Variety"),
    data_table.column("days_to_flowering", "Days to flowering", numeric: true),
    data_table.column("flowering_days", "Days in flower", numeric: true),
    data_table.column("entered_by", "Entered by"),
    data_table.actions_column("Actions", width: 104),
  ]
  live table = data_table.table(@plan.varieties.map(line), it => it.id, @columns)
  var is_adding = false

  // A variety's dialogs belong to the screen, since its row may leave the table's page at any time.
  var editing_id: Text? = none
  var removal: Removal? = none

  task ask_to_remove {
    run while @removal is not none

    Removal { id, seen } = @removal else return
    question: Text = "Remove {seen.value.name}?"
    if await dialog.confirm(question, accept: "Remove", is_destructive: true) { remove(id, seen) }
    @removal = none
  }

  action remove(id: Text, seen: Seen<VarietyDetails>) {
    overlap if running

    await Server.varieties.remove(id, seen)
  }

  <Heading plan={@plan} title="Varieties">
    <div class="row">
      if @plan.may_manage and @all_seasons.size > 1 {
        <CopyMenu season_id={season_id} others={@all_seasons.filter(it => it.id != season_id)}/>
      }
      <button class="primary" on.click={@is_adding = true}>
        <Icon name={icons.plus}/>
        "Add a variety"
      </button>
    </div>
  </Heading>
  <DataTable table={@table} label="Varieties" empty="Add each parent that you'd like to cross.">
    view cell(row, field) {
      variety = @plan.varieties.first_where(it => it.id == row.id) else return
      match field {
        "name" => <strong>{row.name}</strong>
        "actions" => if variety.may_change {
          <VarietyButtons
            variety={variety}
            on.open={@editing_id = variety.id}
            on.remove={@removal = Removal { id: variety.id, seen: value }}
          />
        }
        else => "{@table.cell_text(row, field)}"
      }
    }
  </DataTable>
  if @is_adding {
    <NewVarietyDialog plan={@plan} on.close={@is_adding = false}/>
  }
  if @editing_id is some(id) and @plan.variety(id) is some(variety) {
    <EditVarietyDialog plan={@plan} variety={variety} on.close={@editing_id = none}/>
  }
}

view CopyMenu(season_id: Text, others: [ListedSeason]) {
  action copy_from(from_id: Text) {
    skip if running

    count = await Server.varieties.copy_all(season_id, from_id)
    if count == 0 {
      return toasts.show("That season has no varieties that this one lacks.")
    }

    toasts.show("Copied {count.with_noun("variety", "varieties")}. Check the days for this season.")
  }

  <menus.Menu>
    view label() { "Copy from…" }
    for other in others {
      <menus.MenuItem on.click={copy_from(other.id)}>{other.details.name}</menus.MenuItem>
    }
  </menus.Menu>
}

view VarietyButtons(variety: Variety, on.open, on.remove: Seen<VarietyDetails>) {
  live name = variety.details.name
  live decision = calls.deciding_on(variety.details)

  <div class="row tight">
    <button class="ghost icon" aria-label="Edit {@name}" on.click={on.open()}>
      <Icon name={icons.pencil}/>
    </button>
    <button class="ghost icon" aria-label="Remove {@name}" on.click={on.remove(@decision.seen)}>
      <Icon name={icons.trash}/>
    </button>
  </div>
}
