// What everyone has done in the season, with the newest first.
import avatar { Avatar }
import widgets/relative_time { RelativeTime }
import ../../src/history
import ../../src/plans
import ./season_layout { Heading, SeasonShell }

view HistoryScreen(
  season_id: Text,
  before: Text? = none,
) at "/seasons/{season_id}/history" in SeasonShell {
  live plan = await Server.plans.get(season_id)
  live page = await Server.history.list(season_id, before)

  <Heading plan={@plan} title="History"/>
  <ul class="list history">
    for entry in @page.entries {
      <li>
        <Avatar name={entry.person}/>
        <p><strong>{entry.person}</strong> " {entry.text}."</p>
        <RelativeTime class="muted" at={entry.at} is_past={true}/>
      </li>
    }
  </ul>
  <nav class="row">
    if before is not none { <a href="/seasons/{season_id}/history">"Newest"</a> }
    if @page.next is some(next) {
      <a href="/seasons/{season_id}/history?before={next}">"Older"</a>
    }
  </nav>
}
