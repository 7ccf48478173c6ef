// What the screens of one season share.
import icons { Icon }
import ../../share/plan { Plan }
import ../../src/account
import ./layout { Frame, Layout, NavLink }

pub view SeasonShell(season_id: Text, children: view()) at "/seasons/{season_id}" in Layout {
  live name = await Server.account.my_name()
  live is_manager = await Server.account.is_manager()

  <Frame name={@name} is_manager={@is_manager}>
    view links() {
      <NavLink href="/seasons/{season_id}"><Icon name={icons.chart_gantt}/>"Plan"</NavLink>
      <NavLink href="/seasons/{season_id}/crosses" has_subpages={true}>
        <Icon name={icons.git_merge}/>"Crosses"
      </NavLink>
      <NavLink href="/seasons/{season_id}/rows"><Icon name={icons.rows_3}/>"Rows"</NavLink>
      <NavLink href="/seasons/{season_id}/varieties">
        <Icon name={icons.sprout}/>"Varieties"
      </NavLink>
      <NavLink href="/seasons/{season_id}/history"><Icon name={icons.history}/>"History"</NavLink>
    }
    <main class="flow season">children()</main>
  </Frame>
}

// A screen's title, with its buttons as the children.
pub view Heading(plan: Plan, title: Str, children: view()) {
  <title>"{title} · {plan.season.name}"</title>
  <header>
    <hgroup>
      <h1>{title}</h1>
      <p><a href="/seasons" data-tip="Choose another season">{plan.season.name}</a></p>
    </hgroup>
    children()
  </header>
}
