// The forms that add a season and edit one.
import editing { Draft }
import router
import widgets/dialog
import ../../share/details { SeasonDetails }
import ../../src/seasons
import ./layout { Field, FormButtons }

pub view NewSeasonDialog(on.close) {
  var draft = Draft<SeasonDetails>.blank()

  <dialog.Dialog aria-label="New season" on.close={on.close()}>
    <form
      edits={edit @draft}
      key="new"
      on.submit={
        id = await Server.seasons.add(form)
        router.push("/seasons/{id}")
      }
    >
      <h2>"New season"</h2>
      <SeasonFields season={edit @draft}/>
      <FormButtons accept="Save" on.cancel={on.close()}/>
    </form>
  </dialog.Dialog>
}

pub view EditSeasonDialog(id: Text, details: SeasonDetails, on.close) {
  var draft = Draft.of(details)

  <dialog.Dialog aria-label="Edit season" on.close={on.close()}>
    <form
      edits={edit @draft}
      key={id}
      on.submit={
        await Server.seasons.update(id, form)
        on.close()
      }
    >
      <h2>"Edit season"</h2>
      <SeasonFields season={edit @draft}/>
      <FormButtons accept="Save" on.cancel={on.close()}/>
    </form>
  </dialog.Dialog>
}

view SeasonFields(edit season: Draft<SeasonDetails>) {
  <Field label="Name" value={edit @season.name} placeholder="2027 wet season" required autofocus/>
  <div class="pair">
    <Field label="First sowing day" type="date" value={edit @season.first_sowing} required/>
    <Field label="Last sowing day" type="date" value={edit @season.last_sowing} required/>
  </div>
  <fieldset class="weekdays" form-part={edit @season.weekdays}>
    <legend>"Sowing weekdays"</legend>
    <label><input type="checkbox" checked={edit @season.weekdays.monday}/>"Monday"</label>
    <label><input type="checkbox" checked={edit @season.weekdays.tuesday}/>"Tuesday"</label>
    <label><input type="checkbox" checked={edit @season.weekdays.wednesday}/>"Wednesday"</label>
    <label><input type="checkbox" checked={edit @season.weekdays.thursday}/>"Thursday"</label>
    <label><input type="checkbox" checked={edit @season.weekdays.friday}/>"Friday"</label>
    <label><input type="checkbox" checked={edit @season.weekdays.saturday}/>"Saturday"</label>
    <label><input type="checkbox" checked={edit @season.weekdays.sunday}/>"Sunday"</label>
    <small class="muted">
      "Suggestions and proposals keep to these. By hand, any day will do."
    </small>
  </fieldset>
  <div class="pair">
    <Field
      label="Rows"
      hint="Each row holds one sowing."
      type="number"
      value={edit @season.rows}
      required
    />
    <Field
      label="Margin in days"
      hint="A safe cross survives a parent being this early or late."
      type="number"
      value={edit @season.margin}
      required
    />
  </div>
}
