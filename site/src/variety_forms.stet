// The forms that add a variety and edit one.
import editing { Draft }
import widgets/dialog
import ../../share/details { VarietyDetails }
import ../../share/plan { Plan, Variety }
import ../../share/what_if
import ../../src/varieties
import ./forecast { ChangeList }
import ./layout { Field, FormButtons }

pub view NewVarietyDialog(plan: Plan, on.close) {
  var draft = Draft<VarietyDetails>.blank()

  <dialog.Dialog aria-label="New variety" on.close={on.close()}>
    <form
      edits={edit @draft}
      key="new"
      on.submit={
        _ = await Server.varieties.add(plan.id, form)
        on.close()
      }
    >
      <h2>"New variety"</h2>
      <VarietyFields variety={edit @draft}/>
      <FormButtons accept="Save" on.cancel={on.close()}/>
    </form>
  </dialog.Dialog>
}

pub view EditVarietyDialog(plan: Plan, variety: Variety, on.close) {
  var draft = Draft.of(variety.details)
  live corrected = what_if.corrected(plan, variety.id, @draft.value() else variety.details)
  live changes = what_if.changes(plan, @corrected)

  <dialog.Dialog aria-label="Edit variety" on.close={on.close()}>
    <form
      edits={edit @draft}
      key={variety.id}
      on.submit={
        await Server.varieties.update(variety.id, form)
        on.close()
      }
    >
      <h2>"Edit variety"</h2>
      <VarietyFields variety={edit @draft}/>
      <div role="status">
        if not @changes.is_empty() { <ChangeList changes={@changes}/> }
      </div>
      <FormButtons accept="Save" on.cancel={on.close()}/>
    </form>
  </dialog.Dialog>
}

view VarietyFields(edit variety: Draft<VarietyDetails>) {
  <Field label="Name" value={edit @variety.name} placeholder="IR64" required autofocus/>
  <div class="pair">
    <Field
      label="Days to flowering"
      hint="From sowing to the first flowers, in this season."
      type="number"
      value={edit @variety.days_to_flowering}
      required
    />
    <Field
      label="Days in flower"
      hint="How long one sowing can be used for crossing."
      type="number"
      value={edit @variety.flowering_days}
      required
    />
  </div>
}

// The options of a select that picks a variety by its id.
pub view VarietyOptions(plan: Plan) {
  <option value="">"Choose…"</option>
  for variety in plan.varieties {
    <option value={variety.id}>{variety.details.name}</option>
  }
}
