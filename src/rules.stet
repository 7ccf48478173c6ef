// The rules that every change to the saved data has to keep. Each is tested as a change is saved,
// and `proved require` has the prover show that no mutation can break it. The mutations still check
// first, so that they can say what's wrong.
part of state

pub State is saved_state.Stored {
  keeps_members = true
  keeps_jobs = true
  staff_role = Role.manager.rank()  // The lowest rank for an export that takes `Staff`.

  // How rows may change, and who may change them.
  fn rules(before: State, after: State, edit tx: saved_state.Tx) {
    // A new table won't compile until it's listed here, as a reminder to give it rules.
    State {
      names,
      seasons,
      varieties,
      crosses,
      notes,
      sowings,
      claims,
      notices,
      requests,
      history,
    } = after

    is_manager = tx.role >= Role.manager.rank()

    only_own_name = names.all_changes(before.names, (id, _, _) => id == tx.user_id)
    kept_names =
      tx.keeps_rule("only a manager can set someone else's name", only_own_name or is_manager)
    proved require kept_names

    kept_distinct = tx.keeps_rule("nobody takes another's name", new_names_are_free(before, after))
    proved require kept_distinct

    same_seasons = seasons.all_changes(before.seasons, (_, _, _) => false)
    kept_seasons = tx.keeps_rule("only a manager sets up a season", same_seasons or is_manager)
    proved require kept_seasons

    all_there = seasons.all_changes(before.seasons, (_, _, season) => season is not none)
    kept_all_seasons = tx.keeps_rule("a season is never deleted", all_there)
    proved require kept_all_seasons

    own_varieties = varieties.all_old_rows(before.varieties, it => it.author_id == tx.user_id)
    kept_varieties = tx.keeps_rule(
      "only whoever entered a variety, or a manager, changes it",
      own_varieties or is_manager,
    )
    proved require kept_varieties

    same_authors = varieties.all_changes(before.varieties, (_, old_variety, new_variety) => {
      (some(was), some(now)) = (old_variety, new_variety) else return true
      now.author_id == was.author_id and now.season_id == was.season_id
    })

    kept_authors = tx.keeps_rule("a variety keeps its author and its season", same_authors)
    proved require kept_authors

    in_own_name =
      varieties.all_new_values(before.varieties, it => it.author_id, id => id == tx.user_id)
    kept_own_name = tx.keeps_rule(
      "a new variety is in its author's name, unless a manager has copied it",
      in_own_name or (is_manager and only_copies(before, after)),
    )
    proved require kept_own_name

    own_crosses = crosses.all_old_rows(before.crosses, it => it.breeder_id == tx.user_id)
      and crosses.all_new_values(before.crosses, it => it.breeder_id, id => id == tx.user_id)
    kept_crosses = tx.keeps_rule("only its breeder enters or changes a cross", own_crosses)
    proved require kept_crosses

    own_notes = notes.all_changes(before.notes, (key, _, note) => {
      key.0 == tx.user_id and (note is none or note?.owner == tx.user_id)
    })

    kept_notes = tx.keeps_rule("only its breeder writes or removes a note", own_notes)
    proved require kept_notes

    same_sowings = sowings.all_changes(before.sowings, (_, _, _) => false)
      and requests.all_changes(before.requests, (_, _, _) => false)
    kept_sowings =
      tx.keeps_rule("only a manager changes a sowing, or asks to", same_sowings or is_manager)
    proved require kept_sowings

    kept_sown = tx.keeps_rule("what's sown is fixed", sown_is_fixed(before, after))
    proved require kept_sown

    kept_lost = tx.keeps_rule("only what's sown can be lost", lost_was_sown(before, after))
    proved require kept_lost

    today = calendar.today(tx.now)
    sown_in_time = sowings.all_new_values(
      before.sowings,
      sowing => (sowing.stage, sowing.placement.date),
      ((stage, date)) => stage == :planned or date <= today,
    )
    kept_in_time = tx.keeps_rule("nothing is sown before its date", sown_in_time)
    proved require kept_in_time

    // An overdue sowing keeps its date when only its row changes, so it isn't tested then.
    planned_ahead = sowings.all_new_values(
      before.sowings,
      sowing => (sowing.stage, sowing.placement.date),
      ((stage, date)) => stage != :planned or date >= today,
    )
    kept_ahead = tx.keeps_rule("nothing is planned for a day that has passed", planned_ahead)
    proved require kept_ahead

    own_claims = claims.all_changes(before.claims, (key, _, _) => key.1 == tx.user_id)
    kept_claims = tx.keeps_rule("only its claimant makes or releases a claim", own_claims)
    proved require kept_claims

    on_living = claims.all_changes(before.claims, (key, _, made) => {
      made is none or sowings.get(key.0)?.stage != :lost
    })

    kept_living = tx.keeps_rule("a lost sowing isn't claimed", on_living)
    proved require kept_living

    kept_claimed = tx.keeps_rule("what's claimed stays put", claimed_stays_put(before, after))
    proved require kept_claimed

    kept_claimed_varieties = tx.keeps_rule(
      "under another's claim, a variety keeps its name, and only a manager changes its days",
      claimed_varieties_stay(before, after, tx.user_id, is_manager),
    )
    proved require kept_claimed_varieties

    kept_variety_names = tx.keeps_rule(
      "only a manager renames a variety that's sown, or in another's cross",
      is_manager or sown_or_crossed_keep_names(before, after, tx.user_id),
    )
    proved require kept_variety_names

    kept_told = tx.keeps_rule(
      "a claimant is told when someone else changes their row's flowering dates",
      claimants_are_told(before, after, tx.user_id),
    )
    proved require kept_told

    true_notices = notices.all_changes(before.notices, (key, old_notice, new_notice) => {
      now = flowering_of(after, key.0)
      match (old_notice, new_notice) {
        (none, some(added)) => added.was == flowering_of(before, key.0) and added.was != now
        (some(ended), none) =>
          key.1 == tx.user_id or sowings.get(key.0)?.stage == :lost or ended.was == now
        else => false
      }
    })

    kept_notices =
      tx.keeps_rule("a notice is true, and stays until it's dismissed or moot", true_notices)
    proved require kept_notices

    own_requests = requests.all_changes(before.requests, (_, _, request) => {
      request is none or request?.manager_id == tx.user_id
    })

    kept_requests = tx.keeps_rule("a request is in its manager's name", own_requests)
    proved require kept_requests

    kept_ended =
      tx.keeps_rule("a request ends when its sowing's date changes", requests_end(before, after))
    proved require kept_ended

    only_added = history.all_old_rows(before.history, _ => false)
    kept_history = tx.keeps_rule("the history is never rewritten", only_added)
    proved require kept_history

    own_lines = history.all_changes(before.history, (_, _, line) => {
      line?.user_id == tx.user_id and line?.at == tx.now
    })

    kept_lines = tx.keeps_rule("a line of history says truly who and when", own_lines)
    proved require kept_lines

    kept_record = tx.keeps_rule(
      "each change to a plan is written in its season's history",
      changes_are_recorded(before, after),
    )
    proved require kept_record
  }

  // How the rows agree with one another. A new release also tests these on the rows that it finds.
  fn invariants(before: State, after: State, edit checks: saved_state.Checks) {
    kept_fit =
      checks.keeps_rule("a sowing fits its season's rows and days", sowings_fit(before, after))
    proved require kept_fit

    in_seasons = after.varieties.all_new_values(
      before.varieties,
      it => it.season_id,
      id => after.seasons.has(id),
    )
    kept_seasons = checks.keeps_rule("a variety's season exists", in_seasons)
    proved require kept_seasons

    kept_varieties =
      checks.keeps_rule("a sowing's variety is in its season", sown_varieties_exist(before, after))
    proved require kept_varieties

    kept_parents =
      checks.keeps_rule("a cross's parents are in its season", parents_exist(before, after))
    proved require kept_parents

    kept_claims = checks.keeps_rule("a claim's sowing exists", claimed_sowings_exist(before, after))
    proved require kept_claims

    kept_notices = checks.keeps_rule(
      "a notice is for a claim on a living sowing",
      notices_are_held(before, after),
    )
    proved require kept_notices

    kept_requests =
      checks.keeps_rule("a request is for a planned sowing", requests_are_open(before, after))
    proved require kept_requests

    kept_notes =
      checks.keeps_rule("a note is on a cross of its breeder's", noted_crosses_exist(before, after))
    proved require kept_notes
  }
}

// People know who did what only by name. This isn't a unique index, so that a start accepts any two
// who already share one.
fn new_names_are_free(before: State, after: State) -> Bool {
  after.names.all_changes(before.names, (id, _, new_name) => {
    name = new_name else return true
    everyone = after.names.all().to_list()
    everyone.all(((other_id, other)) => other_id == id or name_key(other) != name_key(name))
  })
}

// All that can happen to a sown row is that it's recorded as lost.
fn sown_is_fixed(before: State, after: State) -> Bool {
  after.sowings.all_changes(before.sowings, (_, old_sowing, new_sowing) => {
    was = old_sowing else return true
    was.stage == :planned or new_sowing == Sowing { ..was, stage: :lost }
  })
}

// A claim doesn't stop a loss, so losing a planned sowing would be a way round its claims.
fn lost_was_sown(before: State, after: State) -> Bool {
  after.sowings.all_changes(before.sowings, (_, old_sowing, new_sowing) => {
    new_sowing?.stage != :lost or (old_sowing is some(was) and was.stage != :planned)
  })
}

fn claimed_stays_put(before: State, after: State) -> Bool {
  after.sowings.all_changes(before.sowings, (id, old_sowing, new_sowing) => {
    was = old_sowing else return true
    if before.claims.count_under(id) == 0 { return true }
    new_sowing is some(now) and now.placement == was.placement and now.variety_id == was.variety_id
  })
}

fn claimed_varieties_stay(before: State, after: State, user_id: Str, is_manager: Bool) -> Bool {
  after.varieties.all_changes(before.varieties, (id, old_variety, new_variety) => {
    (some(was), some(now)) = (old_variety?.details, new_variety?.details) else return true
    same_days =
      now.days_to_flowering == was.days_to_flowering and now.flowering_days == was.flowering_days
    (name_key(now.name) == name_key(was.name) and (same_days or is_manager))
      or before.all_living_claims(id, key => key.1 == user_id)
  })
}

// A cross and a sowing name their varieties by id, so a new name makes them into something else.
fn sown_or_crossed_keep_names(before: State, after: State, user_id: Str) -> Bool {
  after.varieties.all_changes(before.varieties, (id, old_variety, new_variety) => {
    (some(was), some(now)) = (old_variety?.details, new_variety?.details) else return true
    if name_key(now.name) == name_key(was.name) { return true }
    its_crosses = before.crosses.all_with_key(it => it.parent, id).to_list()
    its_sowings = before.sowings.all_with_key(it => it.variety, id).to_list()
    its_crosses.all(((_, cross)) => cross.breeder_id == user_id)
      and its_sowings.all(((_, sowing)) => sowing.stage != :sown)
  })
}

// When a variety changes, each claimant has a notice exactly if their row no longer flowers on the
// days that they knew. Whoever made the change knows the new ones, unless they have a notice open.
fn claimants_are_told(before: State, after: State, user_id: Str) -> Bool {
  after.varieties.all_changes(before.varieties, (id, old_variety, new_variety) => {
    if old_variety is none or new_variety is none { return true }
    after.all_living_claims(id, key => {
      (was, now) = (flowering_of(before, key.0), flowering_of(after, key.0))
      known = if before.notices.get(key) is some(open) {
        some(open.was)
      } else if key.1 == user_id {
        now
      } else {
        was
      }

      after.notices.get(key)?.was == if known == now { none } else { known }
    })
  })
}

fn flowering_of(db: State, sowing_id: Str) -> Period? {
  sowing = try db.sowings.get(sowing_id)
  variety = try db.varieties.get(sowing.variety_id)
  flowering.period(variety.details, sowing.placement.date.day_number())
}

// The mutations find these claims in their own way, so that one slip can't change both.
fn State.all_living_claims(self, variety_id: Str, holds: pure fn((Text, Text)) -> Bool) -> Bool {
  claim result == every key: (Text, Text) {
    if @claims.row(key) is not none
        and @sowings.row(key.0) is some(sowing)
        and sowing.variety_id == variety_id
        and sowing.stage != :lost {
      holds(key)
    }
  }

  its_sowings = @sowings.all_with_key(it => it.variety, variety_id).to_list()
  for i, (id, sowing) in its_sowings {
    invariant every done in its_sowings[..i] {
      every key: (Text, Text) {
        if key.0 == done.0 and done.1.stage != :lost and @claims.row(key) is not none { holds(key) }
      }
    }

    if sowing.stage == :lost { continue }
    for key in @claims.keys_in(:under(id)) {
      if not holds(key) { return false }
    }
  }

  true
}

fn requests_end(before: State, after: State) -> Bool {
  after.sowings.all_changes(before.sowings, (id, old_sowing, new_sowing) => {
    (some(was), some(now)) = (old_sowing, new_sowing) else return true
    now.placement.date == was.placement.date or not after.requests.has(id)
  })
}

// A copy stays in the name of whoever entered the original, so that they can still correct it. This
// reads every variety, but only when a manager copies some.
fn only_copies(before: State, after: State) -> Bool {
  claim if every id: Text {
    if before.varieties.row(id) is none and after.varieties.row(id) is some(added) {
      before.has_original_of(added)
    }
  } {
    result
  }

  originals = before.varieties.all().values()
  after.varieties.all_changes(before.varieties, (_, old_variety, new_variety) => {
    (none, some(added)) = (old_variety, new_variety) else return true
    originals.any(it => it.author_id == added.author_id and it.details == added.details)
  })
}

pub spec fn State.has_original_of(self, added: Variety) -> Bool {
  any id: Text {
    @varieties.row(id) is some(it)
      and it.author_id == added.author_id
      and it.details == added.details
  }
}

// Notes and notices are one person's, and names belong to no season, so none is part of a plan.
fn changes_are_recorded(before: State, after: State) -> Bool {
  after.seasons.all_changes(before.seasons, (id, _, _) => has_new_line(before, after, id))
    and after.varieties.all_changes(before.varieties, (_, was, now) => {
      row = now else was else return true
      has_new_line(before, after, row.season_id)
    })
    and after.crosses.all_changes(before.crosses, (_, was, now) => {
      row = now else was else return true
      has_new_line(before, after, row.season_id)
    })
    and after.sowings.all_changes(before.sowings, (id, _, _) => has_new_line_for(before, after, id))
    and after.claims.all_changes(
      before.claims,
      (key, _, _) => has_new_line_for(before, after, key.0),
    )
    and after.requests.all_changes(
      before.requests,
      (id, _, _) => has_new_line_for(before, after, id),
    )
}

fn has_new_line(before: State, after: State, season_id: Str) -> Bool {
  after.history.count_under(season_id) > before.history.count_under(season_id)
}

fn has_new_line_for(before: State, after: State, sowing_id: Str) -> Bool {
  sowing = after.sowings.get(sowing_id) else before.sowings.get(sowing_id) else return true
  has_new_line(before, after, sowing.season_id)
}

// This can be broken from either side, by saving a sowing or by changing its season.
fn sowings_fit(before: State, after: State) -> Bool {
  after.sowings.all_new_values(
    before.sowings,
    sowing => (copy sowing.season_id, sowing.placement),
    ((season_id, placement)) => {
      after.seasons.get(season_id) is some(season) and has_room(season.details, placement)
    },
  )
    and after.seasons.all_changes(before.seasons, (id, old_season, new_season) => {
      (some(_), some(season)) = (old_season, new_season) else return true
      its_sowings = after.sowings.all_with_key(it => it.season, id).values()
      its_sowings.all(sowing => has_room(season.details, sowing.placement))
    })
}

// The mutations have their own tests for this, so that one slip can't change both.
fn has_room(season: SeasonDetails, placement: Placement) -> Bool {
  placement.row <= season.rows and season.first_sowing <= placement.date <= season.last_sowing
}

fn sown_varieties_exist(before: State, after: State) -> Bool {
  after.sowings.all_new_values(
    before.sowings,
    sowing => (copy sowing.variety_id, copy sowing.season_id),
    ((variety_id, season_id)) => after.has_variety(season_id, variety_id),
  )
    and after.varieties.all_changes(before.varieties, (id, old_variety, _) => {
      variety = old_variety else return true
      after.has_variety(variety.season_id, id) or after.sowings.count_by(it => it.variety, id) == 0
    })
}

fn parents_exist(before: State, after: State) -> Bool {
  after.crosses.all_new_values(
    before.crosses,
    cross => (copy cross.season_id, copy cross.female_id, copy cross.male_id),
    ((season_id, female_id, male_id)) => {
      after.has_variety(season_id, female_id) and after.has_variety(season_id, male_id)
    },
  )
    and after.varieties.all_changes(before.varieties, (id, old_variety, _) => {
      variety = old_variety else return true
      after.has_variety(variety.season_id, id) or after.crosses.count_by(it => it.parent, id) == 0
    })
}

fn claimed_sowings_exist(before: State, after: State) -> Bool {
  after.claims.all_changes(
    before.claims,
    (key, _, made) => made is none or after.sowings.has(key.0),
  )
    and after.sowings.all_changes(before.sowings, (id, _, saved) => {
      saved is not none or after.claims.count_under(id) == 0
    })
}

fn notices_are_held(before: State, after: State) -> Bool {
  after.notices.all_changes(before.notices, (key, _, notice) => {
    notice is none or (after.claims.has(key) and after.sowings.get(key.0)?.stage != :lost)
  })
    and after.claims.all_changes(before.claims, (key, _, made) => {
      made is not none or not after.notices.has(key)
    })
    and after.sowings.all_changes(before.sowings, (id, _, saved) => {
      saved?.stage != :lost or after.notices.count_under(id) == 0
    })
}

fn requests_are_open(before: State, after: State) -> Bool {
  after.requests.all_changes(before.requests, (id, _, request) => {
    request is none or after.sowings.get(id)?.stage == :planned
  })
    and after.sowings.all_changes(before.sowings, (id, old_sowing, new_sowing) => {
      old_sowing?.stage != :planned or new_sowing?.stage == :planned or not after.requests.has(id)
    })
}

fn noted_crosses_exist(before: State, after: State) -> Bool {
  after.notes.all_changes(before.notes, (key, _, note) => {
    note is none or after.crosses.get(key.1)?.breeder_id == key.0
  })
    and after.crosses.all_changes(before.crosses, (id, old_cross, new_cross) => {
      was = old_cross else return true
      new_cross?.breeder_id == was.breeder_id or not after.notes.has((was.breeder_id, id))
    })
}

fn State.has_variety(self, season_id: Str, id: Str) -> Bool {
  @varieties.get(id) is some(variety) and variety.season_id == season_id
}
