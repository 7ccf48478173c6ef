// A season's plan, as the server sends it to one person. Each field that begins with `may_` is the
// server's answer for that person.
import time { Date, DayNumber }
import ./details { Placement, PlanDate, SeasonDetails, Stage, VarietyDetails }
import ./flowering { Period }

pub data Plan {
  id: Text,
  season: SeasonDetails,
  today: Date,
  may_manage: Bool,
  varieties: List<Variety>,  // By name.
  crosses: List<Cross>,      // By name.
  sowings: List<Sowing>,     // By date, and then by row.
  lost: List<Sowing> = [],   // These aren't among `sowings`, so they cover nothing and take no row.
}

pub data Variety { key id: Text, details: VarietyDetails, entered_by: Text, may_change: Bool }

// `female` and `male` are the parents' names.
pub data Cross {
  key id: Text,
  female_id: Text,
  female: Text,
  male_id: Text,
  male: Text,
  breeder: Text,
  is_mine: Bool,
  made_on: Date? = none,
} where female_id != male_id

// Breeders write the female first.
pub fn Cross.name(self) -> Text { "{@female} × {@male}" }

pub fn Cross.has_parent(self, variety_id: Str) -> Bool {
  @female_id == variety_id or @male_id == variety_id
}

pub fn Cross.partner_of(self, variety_id: Str) -> Text {
  if @female_id == variety_id { @male_id } else { @female_id }
}

pub data Sowing {
  key id: Text,
  variety_id: Text,
  variety_name: Text,
  placement: Placement,
  stage: Stage,
  flowering: Period,
  claimants: List<Claimant> = [],
  request: MoveRequest? = none,
  variety_key: Text = "",         // This is the same for every spelling of its variety's name.
  was_to_flower: Period? = none,  // If this person has a notice that its days have changed.
}

// What a notice says. The page sends it back to dismiss it.
pub data NewDates { sowing_id: Text, was: Period, now: Period }

pub data MoveRequest { date: PlanDate, manager: Text }

pub data Claimant { name: Text, is_me: Bool }

pub fn Sowing.is_claimed_by_me(self) -> Bool { @claimants.any(it => it.is_me) }
pub fn Sowing.claimant_names(self) -> List<Text> { @claimants.map(it => copy it.name) }

// What a decision about a sowing depends on. The page sends back what it showed, and the server
// refuses if that's out of date.
pub data SowingFacts { id: Text, placement: Placement, stage: Stage }

pub fn Sowing.facts(self) -> SowingFacts {
  SowingFacts { id: @id, placement: @placement, stage: @stage }
}

// A claim also depends on what's in the row, and on when that flowers.
pub data ClaimFacts { sowing: SowingFacts, variety_key: Text, flowering: Period }

pub fn Sowing.claim_facts(self) -> ClaimFacts {
  ClaimFacts { sowing: @facts(), variety_key: @variety_key, flowering: @flowering }
}

// All of a sowing that a cross's standing depends on.
pub data LivingFacts { sowing: SowingFacts, variety_id: Text, flowering: Period }

pub fn Sowing.living_facts(self) -> LivingFacts {
  LivingFacts { sowing: @facts(), variety_id: @variety_id, flowering: @flowering }
}

// Whether it should be in the ground by now, but hasn't been marked as sown.
pub fn Sowing.is_overdue(self, today: Date) -> Bool {
  @stage == :planned and @placement.date < today
}

// Whether its last day in flower is over, after which it's no use to any cross.
pub fn Sowing.has_finished(self, today: Date) -> Bool { @flowering.last < today.day_number() }

// It keeps its row and its stage, and flowers that much later or earlier.
pub fn Sowing.moved_to(take self, date: PlanDate) -> Sowing {
  days_later = date.day_number() - @placement.date.day_number()
  Sowing {
    ..self,
    placement: Placement { row: @placement.row, date },
    flowering: @flowering.shifted(days_later),
  }
}

pub fn Plan.variety(self, id: Str) -> Variety? {
  copy try @varieties.first_where(it => it.id == id)
}

pub fn Plan.cross(self, id: Str) -> Cross? { copy try @crosses.first_where(it => it.id == id) }

pub fn Plan.sowing(self, id: Str) -> Sowing? {
  copy try (@sowings + @lost).first_where(it => it.id == id)
}

pub fn Plan.parents(self, cross: Cross) -> List<Variety> {
  [@variety(cross.female_id), @variety(cross.male_id)].filter_map(it => copy it)
}

pub fn Plan.sowing_in(self, row: Int) -> Sowing? {
  copy try @sowings.first_where(it => it.placement.row == row)
}

pub fn Plan.free_rows(self) -> List<Int> {
  taken = Set.of(@sowings.map(it => it.placement.row))
  var free = List<Int>()
  for row in 1..=@season.rows {
    if not taken.has(row) { free.push(row) }
  }

  free
}

pub fn Plan.can_plan_for(self, date: Date) -> Bool {
  date >= @today and @season.has_sowing_day(date)
}

// The first day for which a new sowing can be planned. It's after the last once the season is over.
pub fn Plan.next_sowing_day(self) -> Date {
  if time.days_between(@today, @season.first_sowing) > 0 { @season.first_sowing } else { @today }
}

// Every such day that's one of the season's weekdays, as a day number.
pub fn Plan.weekdays_left(self) -> List<DayNumber> {
  claim every day: DayNumber {
    result.has(day)
      == (@today.day_number() <= day
        and @season.first_sowing.day_number() <= day <= @season.last_sowing.day_number()
        and @season.weekdays.has(day))
  }

  var days = List<DayNumber>()
  for day in @next_sowing_day().day_number()..=@season.last_sowing.day_number() { days.push(day) }
  days.filter(day => @season.weekdays.has(day))
}

// A proposal may add it: it's planned for a weekday that's left, and flowers as its variety would.
pub spec fn Plan.allows(self, sowing: Sowing) -> Bool {
  day = sowing.placement.date.day_number()
  sowing.stage == :planned and @weekdays_left().has(day) and any variety in @varieties {
    variety.id == sowing.variety_id and sowing.flowering == flowering.period(variety.details, day)
  }
}
