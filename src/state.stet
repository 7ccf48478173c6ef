// What the server saves. Rows are held in memory, and each change is synced to a log on disk before
// the reply is sent. rules.stet has what every change has to keep true.
part rules

import time { Date }
import unicode
import server/members
import server/private_rows { Private }
import server/saved_state
import server/store
import ../share/calendar
import ../share/details { NoteText, Placement, PlanDate, SeasonDetails, Stage, VarietyDetails }
import ../share/flowering { Period }
import ./roles { Role }

pub type UserName = Text
  where not it.is_blank() and it.char_count() <= 100, "Enter a name of up to 100 characters."

// One crop of the nursery. Each season has rows, varieties and crosses of its own.
pub data Season { details: SeasonDetails }

pub data Variety { season_id: Text, details: VarietyDetails, author_id: Text }

pub data VarietyIndexes { season: store.Index<Text>, name: store.Index<(Text, Text)> }

pub VarietyIndexes is store.Indexes<Text, Variety> {
  fn add_keys(edit self, _id: Text, variety: Variety) {
    @season.add(variety.season_id)
    @name.add_unique((variety.season_id, name_key(variety.details.name)))
  }
}

// "IR64", "IR 64" and "ir-64" are the same variety. Breeding lines are told apart by their numbers,
// as "IR8-1-12" is from "IR8-11-2", so any gap between two digits is kept as one hyphen.
pub fn name_key(name: Str) -> Text {
  var key = "", follows_digit = false, follows_gap = false
  for char in unicode.name_key(name).chars {
    if unicode.is_default_ignorable(char) { continue }  // Pasted text has marks that can't be seen.
    if is_gap(char) {
      follows_gap = true
      continue
    }

    is_digit = unicode.is_digit(char)
    if is_digit and follows_digit and follows_gap { key.push('-') }
    key.push_char(char)
    (follows_digit, follows_gap) = (is_digit, false)
  }

  key
}

// There are many kinds of space and dash. U+2212 is a minus.
fn is_gap(char: Char) -> Bool {
  char.is_space() or char == '\u{2212}' or unicode.category(char) is :dash_punctuation
}

pub data Cross {
  season_id: Text,
  breeder_id: Text,
  female_id: Text,
  male_id: Text,
  made_on: Date? = none,
} where female_id != male_id

pub data CrossIndexes {
  season: store.Index<Text>,
  parent: store.Index<Text>,
  wish: store.Index<(Text, Text, Text)>,
}

pub CrossIndexes is store.Indexes<Text, Cross> {
  fn add_keys(edit self, _id: Text, cross: Cross) {
    @season.add(cross.season_id)
    @parent.add(cross.female_id)
    @parent.add(cross.male_id)
    @wish.add_unique((cross.breeder_id, cross.female_id, cross.male_id))
  }
}

pub data Note { text: NoteText }

pub data Sowing { season_id: Text, variety_id: Text, placement: Placement, stage: Stage }

pub fn Sowing.fits(self, season: SeasonDetails) -> Bool {
  @placement.row <= season.rows and season.has_sowing_day(@placement.date)
}

pub data SowingIndexes {
  season: store.Index<Text>,
  variety: store.Index<Text>,
  row: store.Index<(Text, Int)>,
}

pub SowingIndexes is store.Indexes<Text, Sowing> {
  fn add_keys(edit self, _id: Text, sowing: Sowing) {
    @season.add(sowing.season_id)
    @variety.add(sowing.variety_id)

    // The store refuses any change that would put two living sowings in one row.
    if sowing.stage != :lost { @row.add_unique((sowing.season_id, sowing.placement.row)) }
  }
}

pub data Claim { made_at: Moment }

// Someone else has changed when a claimed sowing flowers. `was` is from before the first such
// change.
pub data Notice { was: Period }

// A manager would like to move a claimed sowing to this date.
pub data MoveRequest { date: PlanDate, manager_id: Text }

pub data Event { at: Moment, user_id: Text, text: Text }

// Rows are kept by their id, unless a comment says otherwise.
pub type State {
  // By user id. Show these to others, and not email addresses.
  pub names: store.Table<Text, UserName> = store.Table(),
  pub seasons: store.Table<Text, Season> = store.Table(),
  pub varieties: store.Table<Text, Variety, store.InMemory, VarietyIndexes> = store.Table(),
  pub crosses: store.Table<Text, Cross, store.InMemory, CrossIndexes> = store.Table(),
  pub notes: store.Table<(Text, Text), Private<Note>> = store.Table(),  // By breeder, then cross.
  pub sowings: store.Table<Text, Sowing, store.InMemory, SowingIndexes> = store.Table(),
  pub claims: store.Table<(Text, Text), Claim> = store.Table(),    // By sowing, and then claimant.
  pub notices: store.Table<(Text, Text), Notice> = store.Table(),  // Under its claim's key.
  pub requests: store.Table<Text, MoveRequest> = store.Table(),    // By sowing.
  pub history: store.Table<(Text, Text), Event> = store.Table(),   // By season, and then in order.
}

pub State is store.Tables

pub fn State.is_claimed(self, sowing_id: Str) -> Bool { @claims.count_under(sowing_id) > 0 }

pub const database = saved_state.Database<State>.new()

// Users sign in with an email address that they've shown is theirs. Their session is in a cookie.
pub const store_options: saved_state.Options = saved_state.Options {
  members: members.Options {
    token_transport: :cookie,
    names: :confirmed_emails,
    top_role: Role.admin.rank(),  // So that an admin who leaves can be removed by another.
  },
}
