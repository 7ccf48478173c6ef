// Putting off a sowing day: which sowings move, where they may go, and the plan that would follow.
import time { Date }
import ./calendar
import ./details { PlanDate }
import ./plan { LivingFacts, Plan, Sowing }

// The dates that have a planned sowing, overdue or not. They're in order, as a plan's sowings are.
pub fn days(plan: Plan) -> List<PlanDate> {
  planned = plan.sowings.filter(it => it.stage == :planned)
  Set.of(planned.map(it => it.placement.date)).into_list()
}

fn is_planned_for(sowing: Sowing, day: Date) -> Bool {
  sowing.stage == :planned and sowing.placement.date == day
}

// A claimed sowing can't be moved until it's released, so it stays behind.
fn moves(sowing: Sowing, day: Date) -> Bool {
  is_planned_for(sowing, day) and sowing.claimants.is_empty()
}

pub fn moving(plan: Plan, day: Date) -> List<Sowing> { plan.sowings.filter(it => moves(it, day)) }

pub fn staying(plan: Plan, day: Date) -> List<Sowing> {
  plan.sowings.filter(it => is_planned_for(it, day) and not moves(it, day))
}

// What the dialog lists. The page sends it back, and the server refuses if it's out of date.
pub fn listed(plan: Plan, day: Date) -> List<LivingFacts> {
  moving(plan, day).map(it => it.living_facts())
}

pub fn out_of_date(day: Date) -> Text {
  what: Text = "The sowings to move from {calendar.short(day)} have changed since they were listed"
  "{what}, so nothing was moved. Check the list before you try again."
}

// The new date is later than the old, hasn't passed, and is one of the season's sowing days.
pub spec fn qualifies(plan: Plan, day: Date, new_day: Int) -> Bool {
  new_day > day.day_number()
    and new_day >= plan.today.day_number()
    and plan.season.first_sowing.day_number() <= new_day <= plan.season.last_sowing.day_number()
}

// Says why the day can't be put off to that date, if that's so.
pub fn obstacle(plan: Plan, day: Date, date: Date) -> Text? {
  claim (result is none) == qualifies(plan, day, date.day_number())

  if date <= day {
    return "The new date has to be later than {calendar.short(day)}."
  }

  if date < plan.today { return "{calendar.short(date)} has passed." }
  if plan.season.has_sowing_day(date) { return none }
  sowing_days = calendar.span(plan.season.first_sowing, plan.season.last_sowing)
  "This season's sowing days are {sowing_days}."
}

// What the new date starts as.
pub fn first_date(plan: Plan, day: Date) -> PlanDate? {
  first = try plan.weekdays_left().first_where(it => it > day.day_number())
  PlanDate.of(calendar.date_of(first))
}

// The plan with all of those moves made together. Its sowings keep their places in the list.
pub fn after(plan: Plan, day: Date, date: PlanDate) -> Plan {
  sowings = plan.sowings.map(it => if moves(it, day) { it.moved_to(date) } else { copy it })
  Plan { ..plan, sowings }
}
