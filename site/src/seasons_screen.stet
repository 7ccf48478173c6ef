// The list of seasons, where a manager adds and edits them.
import icons { Icon }
import router
import ../../src/account
import ../../src/plans
import ../../src/seasons { ListedSeason }
import ./layout { Shell }
import ./season_forms { EditSeasonDialog, NewSeasonDialog }

view SeasonsScreen() at "/seasons" in Shell {
  live listed = await Server.seasons.list()
  live is_manager = await Server.account.is_manager()
  var is_adding = false

  <title>"Seasons"</title>
  <header>
    <h1>"Seasons"</h1>
    if @is_manager {
      <button class="primary" on.click={@is_adding = true}>
        <Icon name={icons.plus}/>
        "New season"
      </button>
    }
  </header>
  if @listed.is_empty() {
    <p class="empty">
      if @is_manager {
        "Set up the first season with its rows and sowing days. Then invite the breeders."
      } else {
        "The nursery manager hasn't set up a season yet."
      }
    </p>
  }
  <ul class="list seasons">
    for season in @listed { <SeasonRow season={season} is_manager={@is_manager}/> }
  </ul>
  if @is_adding { <NewSeasonDialog on.close={@is_adding = false}/> }
}

view SeasonRow(season: ListedSeason, is_manager: Bool) {
  var is_editing = false

  <li>
    <div>
      <a href="/seasons/{season.id}">{season.details.name}</a>
      <small>{season.details.summary()}</small>
    </div>
    if is_manager {
      <button aria-label="Edit {season.details.name}" on.click={@is_editing = true}>"Edit"</button>
    }
    if @is_editing {
      <EditSeasonDialog id={season.id} details={season.details} on.close={@is_editing = false}/>
    }
  </li>
}

// The app's own address leads to the current season.
view Home() at "/" in Shell {
  live current = await Server.plans.current_season()

  task go_on {
    if @current is some(id) { router.replace("/seasons/{id}") } else { router.replace("/seasons") }
  }

  <title>"Same Day"</title>
}
