// A slow model of the rules about sowings and claims, written from NOTES.md. It says which requests
// have to be accepted as well as which are refused, and what the plan is afterward.
import calls { Edit, Seen }
import tasks
import server/scenarios { day, kill, move_clock, start }
import ../share/details { Placement, Stage }
import ../share/flowering { Period }
import ../share/plan { ClaimFacts, LivingFacts, SowingFacts }
import ./claims
import ./main { play }
import ./nursery { Nursery, Person, at, nursery, orders }
import ./sowing_days
import ./sowings

with scenarios

// There are few of each, so that steps often collide. The season has three rows.
type Row = Int where 1 <= it <= 4
type DayInMarch = Int where 1 <= it <= 3

// Mila makes each request that doesn't name someone.
type Request =
  | hold(Person)
  | release(Person)
  | move(Row, DayInMarch)
  | mark_sown(DayInMarch)
  | mark_lost
  | remove
  | add(Row, DayInMarch, is_sown: Bool)
  | put_off(DayInMarch)

data Bed { row: Int, day: Int, stage: Stage = :planned, claimants: List<Text> = [] }

// The requests are about `first`, apart from those that add to `others` or put off its day.
data Model { first: Bed? = Bed { row: 1, day: 1 }, others: List<Bed> = [], today: Int = 1 }

fn Model.beds(self) -> List<Bed> {
  sorted_beds(if @first is some(bed) { @others + [copy bed] } else { copy @others })
}

fn sorted_beds(beds: [Bed]) -> List<Bed> {
  beds.sorted_by(bed => (bed.row, bed.day, Int(bed.stage), bed.claimants.size))
}

fn has_space(beds: [Bed], row: Int) -> Bool {
  row <= 3 and beds.all(bed => bed.row != row or bed.stage == :lost)
}

fn Bed.would_move(self, from: Int) -> Bool {
  @day == from and @stage == :planned and @claimants.is_empty()
}

// Just the beds that putting off that day would move.
fn Model.to_move(self, from: Int) -> Model {
  first = if @first?.would_move(from) == true { copy @first } else { none }
  Model { first, others: @others.filter(bed => bed.would_move(from)) }
}

// Returns whether the request is accepted. `shown` is how its sender last saw the sowing, and
// `screen` is how they last saw all of the beds.
fn Model.apply(edit self, request: Request, shown: Bed, screen: Model) -> Bool {
  if request is :put_off(date) {
    listed = screen.to_move(shown.day)
    if listed != @to_move(shown.day) or listed.beds().is_empty() { return false }
    if date <= shown.day or date < @today { return false }
    if edit @first is some(bed) and bed.would_move(shown.day) { bed.day = date }
    for edit bed in @others {
      if bed.would_move(shown.day) { bed.day = date }
    }

    return true
  }

  if request is :add(row, date, is_sown) {
    is_in_time = if is_sown { date <= @today } else { date >= @today }
    if not is_in_time or not has_space(@beds(), row) { return false }
    @others.push(Bed { row, day: date, stage: if is_sown { :sown } else { :planned } })
    return true
  }

  var bed = copy @first else return request is :release(_)
  is_in_place = (bed.row, bed.day) == (shown.row, shown.day)
  is_as_shown = is_in_place and bed.stage == shown.stage
  is_loose = bed.stage == :planned and bed.claimants.is_empty()
  match request {
    :hold(person) if is_as_shown and bed.stage != :lost => {
      if not bed.claimants.has(person.name) { bed.claimants.push(person.name) }
      bed.claimants.sort()
    }
    :release(person) => bed.claimants.retain(name => name != person.name)
    :move(row, date) if is_in_place and is_loose => {
      if not has_space(@others, row) or (date != bed.day and date < @today) { return false }
      (bed.row, bed.day) = (row, date)
    }
    :mark_sown(date) if is_as_shown and bed.stage == :planned => {
      if date > @today or (date != bed.day and not is_loose) { return false }
      (bed.day, bed.stage) = (date, :sown)
    }
    :mark_lost if is_as_shown and bed.stage == :sown => bed.stage = :lost
    :remove if is_as_shown and is_loose => {
      @first = none
      return true
    }
    else => return false
  }

  @first = bed
  true
}

// ## The same requests, on the server

data Field { farm: Nursery, sowing_id: Text, variety_id: Text }

fn field() -> Field {
  farm = nursery(rows: 3)
  Field { sowing_id: farm.sow("IR64", 1, "03-01"), variety_id: farm.variety("N22"), farm }
}

fn place(row: Int, date: Int) -> Placement { at(row, "03-0{date}") }

// What the dialog would list for those beds. The others never leave their rows, so that finds them.
fn Field.listing(self, beds: Model) -> List<LivingFacts> {
  plan = @farm.plan()
  beds.beds().map(bed => {
    (id, name, days) = if bed == beds.first {
      (copy @sowing_id, "IR64", 85)
    } else {
      (copy (plan.sowing_in(bed.row) else panic("not listed")).id, "N22", 70)
    }

    placement = place(bed.row, bed.day)
    first = placement.date.day_number() + days
    LivingFacts {
      sowing: SowingFacts { id, placement, stage: :planned },
      variety_id: @farm.variety(name),
      flowering: Period { first, last: first + 6 },
    }
  })
}

fn Field.accepts(self, request: Request, shown: Bed, screen: Model) -> Bool {
  (id, mila, placement) = (@sowing_id, @farm.mila, place(shown.row, shown.day))
  seen = Seen.of(SowingFacts { id, placement, stage: shown.stage })
  reply = match request {
    :hold(person) => {
      first = placement.date.day_number() + 85
      flowering = Period { first, last: first + 6 }
      facts = ClaimFacts { sowing: seen.value, variety_key: "ir64", flowering }
      @farm.client(person).post_call(Server.claims.add(Seen.of(facts)))
    }
    :release(person) => @farm.client(person).post_call(Server.claims.release(id))
    :move(row, date) =>
      mila.post_call(Server.sowings.move(id, Edit.of(placement, place(row, date))))
    :mark_sown(date) => mila.post_call(Server.sowings.mark_sown(seen, place(1, date).date))
    :mark_lost => mila.post_call(Server.sowings.mark_lost(seen))
    :remove => mila.post_call(Server.sowings.remove(seen))
    :add(row, date, is_sown) =>
      mila.post_call(Server.sowings.add(@variety_id, place(row, date), is_sown))
    :put_off(date) => {
      (listed, to) = (Seen.of(@listing(screen.to_move(shown.day))), place(1, date).date)
      mila.post_call(Server.sowing_days.put_off(@farm.id, placement.date, listed, to))
    }
  }

  expect reply.status() < 500  // A mutation refuses for itself, and doesn't leave it to the rules.
  reply.status() == 200
}

fn Field.beds(self) -> List<Bed> {
  plan = @farm.plan()
  sorted_beds((plan.sowings + plan.lost).map(it => Bed {
    row: it.placement.row,
    day: it.placement.date.day,
    stage: it.stage,
    claimants: it.claimants.map(claimant => claimant.name.lower_ascii()).sorted(),
  }))
}

type Step = send(Request) | send_unrefreshed(Request) | next_day | crash

test "the server accepts and refuses what the model does" (steps: [Step; 16]) {
  set_time_limit(5m)
  play(() => {
    site = field()
    var model = Model {}, screen = Model {}, shown = Bed { row: 1, day: 1 }
    for step in steps {
      match step {
        :send(request) | :send_unrefreshed(request) => {
          if step is :send(_) and model.first is some(bed) { shown = bed }
          if step is :send(_) { screen = model }
          expect site.accepts(request, shown, screen) == model.apply(request, shown, screen)
        }
        :next_day => {
          move_clock(day)
          model.today += 1
        }
        :crash => {
          kill()
          start([])
        }
      }

      expect site.beds() == model.beds()
    }
  })
}

test "three requests at once end as they would one at a time" (
  is_claimed: Bool,
  requests: [Request; 3],
) {
  set_time_limit(5m)
  play(() => {
    (site, shown, screen) = (field(), Bed { row: 1, day: 1 }, Model {})
    var before = Model {}
    if is_claimed {
      expect site.accepts(:hold(:ana), shown, screen) and before.apply(:hold(:ana), shown, screen)
    }

    accepted =
      simulate(only: [], () => tasks.map_index(3, i => site.accepts(requests[i], shown, screen)))

    beds = site.beds()
    expect orders.any(order => {
      var model = copy before
      for i in order {
        if model.apply(requests[i], shown, screen) != accepted[i] { return false }
      }

      model.beds() == beds
    })
  })
}
