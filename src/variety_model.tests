// A slow model of who may change a claimed variety, and who is then told. It keeps the figures that
// each claimant last knew, where the server keeps notices.
import calls { Edit, Seen }
import tasks
import server/scenarios { kill, start }
import ../share/details { VarietyDetails }
import ../share/flowering { Period }
import ../share/plan { ClaimFacts, NewDates, SowingFacts }
import ./claims
import ./main { play }
import ./notices
import ./nursery { Nursery, Person, at, figures, nursery, orders }
import ./sowings
import ./varieties
import ./plans

with scenarios

// Ana entered the variety, which is sown in two rows, on February 26 and 27. So she can only rename
// it once both are lost.
type Row = Int where 1 <= it <= 2
type Change = respell | rename | delay | shorten  // Making one twice undoes it.

type Request =
  | hold(Person, Row)
  | release(Person, Row)
  | dismiss(Person, Row)
  | change(Person, Change)
  | correct(Change)  // By Mila, so that changes are often accepted.
  | mark_lost(Row)

data Figures { is_spaced: Bool = false, is_renamed: Bool = false, days: Int = 85, length: Int = 7 }

fn Figures.after(self, change: Change) -> Figures {
  match change {
    :respell => Figures { ..self, is_spaced: not @is_spaced }
    :rename => Figures { ..self, is_renamed: not @is_renamed }
    :delay => Figures { ..self, days: 175 - @days }
    :shorten => Figures { ..self, length: 12 - @length }
  }
}

fn Figures.details(self) -> VarietyDetails {
  name: Text = "IR{if @is_spaced { " " } else { "" }}{if @is_renamed { 72 } else { 64 }}"
  figures(name, @days, flowering_days: @length)
}

fn Figures.period(self, row: Row) -> Period {
  first = at(row, "02-{25 + row}").date.day_number() + @days
  Period { first, last: first + @length - 1 }
}

// `held` has the days that each claimant of a living row knows it by.
data Model {
  figures: Figures = Figures {},
  held: Map<(Person, Row), Period> = Map(),
  lost: List<Row> = [],
}

fn Model.notice(self, person: Person, row: Row) -> Period? {
  known = try @held.get((person, row))
  if known == @figures.period(row) { none } else { known }
}

// Returns whether the request is accepted. `shown` is how things stood when its sender last looked.
fn Model.apply(edit self, request: Request, shown: Model) -> Bool {
  match request {
    :hold(_, row) | :mark_lost(row) if @lost.has(row) => return false
    :hold(person, row) => {
      if Figures { ..shown.figures, is_spaced: @figures.is_spaced } != @figures { return false }
      _ = @held.get_or_insert((person, row), @figures.period(row))
    }
    :release(person, row) => { _ = @held.swap_remove((person, row)) }
    :dismiss(person, row) => {
      known = @notice(person, row) else return true
      now = @figures.period(row)
      if shown.notice(person, row) != known or shown.figures.period(row) != now { return false }
      @held[(person, row)] = now
    }
    :change(person, change) => return shown.figures == @figures and @change(person, change)
    :correct(change) => return shown.figures == @figures and @change(:mila, change)
    :mark_lost(row) => {
      @lost.push(row)
      @held.retain((key, _) => key.1 != row)
    }
  }

  true
}

fn Model.change(edit self, person: Person, change: Change) -> Bool {
  if person is :ben { return false }
  if change is :rename and person is not :mila and @lost.size < 2 { return false }
  if @held.any((key, _) => key.0 != person) {
    if change is :rename or (change is not :respell and person is not :mila) { return false }
  }

  changed = @figures.after(change)
  for row in 1..=2 {
    if @held.has((person, row)) and @notice(person, row) is none {
      @held[(person, row)] = changed.period(row)
    }
  }

  @figures = changed
  true
}

// ## The same requests, on the server

data Field { farm: Nursery, variety_id: Text, sowing_ids: List<Text> }

fn field() -> Field {
  farm = nursery()
  variety_id = farm.variety("IR64")
  sowing_ids = [1, 2].map(row => {
    farm.mila.send(Server.sowings.add(variety_id, at(row, "02-{25 + row}"), true))
  })

  Field { farm, variety_id, sowing_ids }
}

fn Field.seen(self, row: Row) -> Seen<SowingFacts> {
  placement = at(row, "02-{25 + row}")
  Seen.of(SowingFacts { id: @sowing_ids[row - 1], placement, stage: :sown })
}

fn Field.accepts(self, request: Request, shown: Model) -> Bool {
  reply = match request {
    :hold(person, row) => {
      facts = ClaimFacts {
        sowing: @seen(row).value,
        variety_key: if shown.figures.is_renamed { "ir72" } else { "ir64" },
        flowering: shown.figures.period(row),
      }

      @farm.client(person).post_call(Server.claims.add(Seen.of(facts)))
    }
    :release(person, row) =>
      @farm.client(person).post_call(Server.claims.release(@sowing_ids[row - 1]))
    :dismiss(person, row) => {
      now = shown.figures.period(row)
      dates = NewDates {
        sowing_id: @sowing_ids[row - 1],
        was: shown.notice(person, row) else now,
        now,
      }

      @farm.client(person).post_call(Server.notices.dismiss(Seen.of(dates)))
    }
    :change(person, change) => {
      editing = Edit.of(shown.figures.details(), shown.figures.after(change).details())
      @farm.client(person).post_call(Server.varieties.update(@variety_id, editing))
    }
    :correct(change) => return @accepts(:change(:mila, change), shown)
    :mark_lost(row) => @farm.mila.post_call(Server.sowings.mark_lost(@seen(row)))
  }

  expect reply.status() < 500  // A mutation refuses for itself, and doesn't leave it to the rules.
  reply.status() == 200
}

fn Field.matches(self, model: Model) -> Bool {
  Person.all.all(person => {
    plan = @farm.client(person).send(Server.plans.get(@farm.id))
    plan.variety(@variety_id)?.details == model.figures.details()
      and (plan.sowings + plan.lost).all(it => {
        it.was_to_flower == model.notice(person, it.placement.row)
      })
  })
}

test "the server changes a variety, and tells its claimants, as the model does" (
  claims: [(Person, Row); 2],
  requests: [Request; 12],
) {
  set_time_limit(5m)
  play(() => {
    site = field()
    var model = Model {}
    for request in claims.map(((person, row)) => Request.hold(person, row))
        + requests.map(it => it) {
      shown = copy model
      expect site.accepts(request, shown) == model.apply(request, shown)
      expect site.matches(model)
    }

    kill()
    start([])
    expect site.matches(model)
  })
}

test "a change that races two other requests ends as they would one at a time" (
  has_notice: Bool,
  change: (Person, Change),
  others: [Request; 2],
) {
  set_time_limit(5m)
  play(() => {
    site = field()
    var before = Model {}
    if has_notice {
      for request in [Request.hold(:ben, 1), :correct(:delay)] {
        shown = copy before
        expect site.accepts(request, shown) and before.apply(request, shown)
      }
    }

    requests = [others[0], Request.change(change.0, change.1), others[1]]
    accepted = simulate(only: [], () => tasks.map_index(3, i => site.accepts(requests[i], before)))
    expect orders.any(order => {
      var model = copy before
      for i in order {
        if model.apply(requests[i], before) != accepted[i] { return false }
      }

      site.matches(model)
    })
  })
}
