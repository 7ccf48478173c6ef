// Who did what in a season, so that people who share rows can see why the plan has changed.
import server/backend { Tx, User }
import ./access
import ./account
import ./state { Event, Sowing, State }

// `text` follows the person's name, as in "claimed IR64 in row 4".
pub fn record(edit db: State, edit tx: Tx, season_id: Str, text: Str) {
  db.history.insert((season_id, tx.new_id()), Event { at: tx.now, user_id: tx.user_id, text })
}

// Records `verb`, then the sowing, and then `rest`, as in "planned IR64 in row 4 for Mar 5".
pub fn record_sowing(edit db: State, edit tx: Tx, verb: Str, sowing: Sowing, rest: Str = "") {
  variety = access.variety(db, sowing.variety_id).details.name
  text: Text = "{verb} {variety} in row {sowing.placement.row} {rest}"
  record(edit db, edit tx, sowing.season_id, text.trim())
}

// The season's history has that many more lines, in that person's name.
pub spec fn adds_lines(
  before: State,
  after: State,
  season_id: Str,
  count: Int,
  user_id: Str,
  now: Moment,
) -> Bool {
  after.history.count_in(:under(season_id)) == before.history.count_in(:under(season_id)) + count
    and every key: (Text, Text) {
      after.history.row(key) == before.history.row(key)
        or (before.history.row(key) is none
          and after.history.row(key) is some(line)
          and line.user_id == user_id
          and line.at == now)
    }
}

pub data Entry { key id: Text, at: Moment, person: Text, text: Text }

// `next` is what to pass as `before` for the following page, if there is one.
pub data EntryPage { entries: List<Entry>, next: Text? }

const page_size = 50

// Gives the newest entries first.
export query list(_: User, db: State, season_id: Text, before: Text?) -> EntryPage {
  newest_first = db.history.all().under(season_id).reversed()
  page = newest_first.page(before else "", page_size, (key, event) => Entry {
    id: key.1,
    at: event.at,
    person: account.name_of(db, event.user_id),
    text: event.text,
  })

  EntryPage { entries: page.items, next: page.next }
}
