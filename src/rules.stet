// The rules that every change to the saved data has to keep. Each is tested as a change is saved,
// and `proved require` has the prover show that no mutation can break it. The mutations still check
// first, so that they can say what's wrong.
part of state

pub State is saved_state.Stored {
  keeps_members = true
  keeps_jobs = true
  staff_role = Role.manager.rank()  // The lowest rank for an export that takes `Staff`.

  // How rows may change, and who may change them.
  fn rules(before: State, after: State, edit tx: saved_state.Tx) {
    // A new table won't compile until it's listed here, as a reminder to give it rules.
    State { names, seasons, varieties } = after
    is_manager = tx.role >= Role.manager.rank()

    only_own_name = names.all_changes(before.names, (id, _, _) => id == tx.user_id)
    tx.guard_rule("only a manager can set someone else's name", only_own_name or is_manager)

    same_seasons = seasons.all_changes(before.seasons, (_, _, _) => false)
    kept_seasons = tx.keeps_rule("only a manager sets up a season", same_seasons or is_manager)
    proved require kept_seasons

    own_varieties = varieties.all_old_rows(before.varieties, it => it.author_id == tx.user_id)
    kept_varieties = tx.keeps_rule(
      "only whoever entered a variety, or a manager, changes it",
      own_varieties or is_manager,
    )
    proved require kept_varieties
  }
}
