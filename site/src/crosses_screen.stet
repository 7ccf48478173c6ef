// Every breeder's crosses, and how each one stands.
import fields
import icons { Icon }
import extra/data_table { DataTable, FilterOption }
import widgets/dialog
import ../../share/coverage { Standing }
import ../../share/plan { Cross, Plan }
import ../../src/crosses
import ../../src/plans
import ./badges { CrossStanding }
import ./layout { FormButtons }
import ./season_layout { Heading, SeasonShell }
import ./slip_strip { SlipStrip }
import ./variety_forms { VarietyOptions }

data Line { id: Text, name: Text, breeder: Text, standing: Standing, first_day: Int? }
Line is fields.Fields

fn line(plan: Plan, cross: Cross) -> Line {
  Line {
    id: cross.id,
    name: cross.name(),
    breeder: cross.breeder,
    standing: coverage.standing(plan, cross),
    first_day: coverage.shared_days(plan, cross).first()?.first,
  }
}

view CrossesScreen(season_id: Text) at "/seasons/{season_id}/crosses" in SeasonShell {
  live plan = await Server.plans.get(season_id)
  live standings = Standing.all.map(it => FilterOption { value: it.name, label: it.label })
  live columns = [
    data_table.column("name", "Cross"),
    data_table.column("breeder", "Breeder", filter: true),
    data_table.column("standing", "Standing", filter: true, options: @standings),
    data_table.column("first_day", "Shared days", searchable: false),
    data_table.column("slip", "If the female is early or late", has_data: false),
  ]
  live lines = @plan.crosses.map(cross => line(@plan, cross))
  live table = data_table.table(@lines, it => it.id, @columns, default_sort: "standing")
  var is_adding = false

  <Heading plan={@plan} title="Crosses">
    <button class="primary" on.click={@is_adding = true}>
      <Icon name={icons.plus}/>
      "Add a cross"
    </button>
  </Heading>
  <DataTable table={@table} label="Crosses" empty="Add the crosses that you'd like to make.">
    view cell(row, field) {
      cross = @plan.cross(row.id) else return
      match field {
        "name" => <a class="row-link" href="/seasons/{season_id}/crosses/{row.id}">
          <strong>{row.name}</strong>
        </a>
        "standing" => <CrossStanding plan={@plan} cross={cross}/>
        "first_day" => "{coverage.shared_dates(@plan, cross)}"
        "slip" => {
          <div class="row slip-cell">
            <SlipStrip plan={@plan} cross={cross}/>
            <span class="muted reason">{coverage.reason(@plan, cross)}</span>
          </div>
        }
        else => "{@table.cell_text(row, field)}"
      }
    }
  </DataTable>
  if @is_adding {
    <NewCrossDialog plan={@plan} on.close={@is_adding = false}/>
  }
}

view NewCrossDialog(plan: Plan, on.close) {
  <dialog.Dialog aria-label="New cross" on.close={on.close()}>
    <form
      on.submit={
        _ = await Server.crosses.add(form)
        on.close()
      }
    >
      <h2>"New cross"</h2>
      <div class="pair">
        <div>
          <label>
            "Female parent"
            <select name="female_id" required autofocus><VarietyOptions plan={plan}/></select>
          </label>
        </div>
        <div>
          <label>
            "Male parent"
            <select name="male_id" required><VarietyOptions plan={plan}/></select>
          </label>
        </div>
      </div>
      <p class="muted">
        "If a parent isn't listed, "
        <a href="/seasons/{plan.id}/varieties">"add it to the varieties"</a>
        " first."
      </p>
      <FormButtons accept="Add" on.cancel={on.close()}/>
    </form>
  </dialog.Dialog>
}
