// A proposal's sowings, and what those that are ticked would do.
import ../../share/calendar
import ../../share/coverage
import ../../share/plan { Plan, Sowing }
import ../../share/proposal { Proposal }
import ../../share/remedy
import ../../share/what_if
import ./badges { CrossStanding }
import ./forecast { Consequences }

// `ticks` has one for each of the proposal's sowings, and `ticked` has those in their rows.
pub view SowingsByDate(drawn: Proposal, ticked: [Sowing], edit ticks: List<Bool>) {
  live dates = Set.of(drawn.sowings.map(it => it.placement.date)).into_list()

  <section class="stack">
    <h3 id="proposed" tabindex="-1">"Sowings"</h3>
    if drawn.sowings.is_empty() {
      <p class="muted">"Nothing is proposed within {drawn.most_rows.with_noun("row", "rows")}."</p>
    } else {
      <p class="muted">"Untick any that you can't sow. Nothing is saved until you accept."</p>
    }
    for date in @dates {
      <fieldset class="day">
        <legend>{calendar.with_weekday(date)}</legend>
        for i, sowing in drawn.sowings key i {
          if sowing.placement.date != date { continue }
          <label class.unticked={not @ticks[i]}>
            <input
              type="checkbox"
              aria-label="{sowing.variety_name} on {calendar.short(date)}"
              checked={edit @ticks[i]}
            />
            <span class="place">
              if @ticks[i] {
                "Row {ticked[@ticks[..i].count(it => it)].placement.row}"
              } else {
                "Left out"
              }
            </span>
            <strong>{sowing.variety_name}</strong>
            <small>"Flowers {sowing.flowering.dates()}"</small>
          </label>
        }
      </fieldset>
    }
  </section>
}

pub view Outlook(plan: Plan, ticked: [Sowing]) {
  live after = what_if.with_all(plan, ticked)
  live now = coverage.standings(plan)
  live afterward = coverage.standings(@after)
  live unsafe = plan.crosses.filter(it => coverage.needs_help(@after, it))

  <section class="stack">
    <h3>"Crosses"</h3>
    <dl class="facts totals">
      for standing in coverage.totaled(@now) {
        (from, to) = (@now.count(it => it == standing), @afterward.count(it => it == standing))
        <div><dt>{standing.label}</dt><dd>"{from} now, {to} afterward"</dd></div>
      }
    </dl>
    <Consequences changes={what_if.changes(plan, @after)}/>
  </section>
  if not @unsafe.is_empty() {
    <section class="stack">
      <h3>"Still not safe"</h3>
      <ul class="unsafe">
        for cross in @unsafe {
          <li>
            <span class="cross">{cross.name()} <small>" {cross.breeder}"</small></span>
            <CrossStanding plan={@after} cross={cross}/>
            <small class="prospect">
              if remedy.could_improve(@after, cross) {
                "Further sowings could improve it."
              } else {
                "No sowings on the days left could improve it."
              }
            </small>
          </li>
        }
      </ul>
    </section>
  }
}
