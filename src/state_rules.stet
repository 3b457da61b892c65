// Names the rules that every change has to pass. change_rules.stet and row_rules.stet define them,
// in the same order. Each `proved require` has to stand in `rules` or `invariants` itself, since
// the prover doesn't carry one from a helper to the mutations.
part of state

pub State is saved_state.Stored {
  keeps_members = true
  keeps_jobs = true
  keeps_files = true
  staff_role = Role.officer.rank()  // The lowest rank for an export that takes `Staff`.

  // A change that breaks a rule saves nothing, whichever mutation, job or sign-up made it. Each
  // `proved require` has `stet prove` show that none can.
  fn rules(before: State, after: State, edit tx: saved_state.Tx) {
    // A new table won't compile until it's listed here, as a reminder to give it a rule.
    State { names: _, phones: _, plan: _, sections: _, walks: _, spots: _, log: _ } = after

    // ## People

    tx.guard_rule(
      "only an officer can set someone else's name",
      change_rules.names_are_own(before, after, tx),
    )

    kept_names = tx.keeps_rule(
      "nobody in the crew is given a name that's taken",
      change_rules.names_are_not_borrowed(before, after, tx),
    )
    proved require kept_names

    kept_phones = tx.keeps_rule(
      "everyone sets only their own phone number",
      change_rules.phones_are_own(before, after, tx),
    )
    proved require kept_phones

    // ## Sections and walks

    kept_setup = tx.keeps_rule(
      "only an officer changes the plan or the sections",
      change_rules.setup_is_by_officer(before, after, tx),
    )
    proved require kept_setup

    kept_holds = tx.keeps_rule(
      "a section is claimed for oneself or given by an officer, and is never taken over",
      change_rules.holds_are_fair(before, after, tx),
    )
    proved require kept_holds

    kept_starts = tx.keeps_rule(
      "a patrol starts when someone goes from holding nothing to holding a section",
      change_rules.patrols_are_dated(before, after, tx),
    )
    proved require kept_starts

    kept_walks = tx.keeps_rule(
      "a walk is its section's holder's, and only they or an officer record it",
      change_rules.walks_are_by_holder(before, after, tx),
    )
    proved require kept_walks

    // ## Spots

    kept_spots = tx.keeps_rule(
      "only the crew changes a spot, and nobody deletes one",
      change_rules.spots_stay(before, after, tx),
    )
    proved require kept_spots

    kept_closing = tx.keeps_rule(
      "only an officer closes or reopens a spot",
      change_rules.closing_is_by_officer(before, after, tx),
    )
    proved require kept_closing

    kept_own_times = tx.keeps_rule(
      "only an officer sets or clears a spot's own time, and the log says so",
      change_rules.own_time_is_by_officer(before, after, tx),
    )
    proved require kept_own_times

    kept_rechecks = tx.keeps_rule(
      "a worse sighting never delays a recheck",
      change_rules.worse_never_delays(before, after),
    )
    proved require kept_rechecks

    kept_extent = tx.keeps_rule(
      "a spot never shrinks, or loses a kind of trouble",
      change_rules.spots_never_shrink(before, after),
    )
    proved require kept_extent

    // A report finds its spot by number, so this proof rests on one of the invariants.
    is_in_bounds = change_rules.spots_grow_within_bounds(before, after)
    tx.guard_rule(
      "no spot grows beyond four times the reach, or past the dike's ends",
      is_in_bounds,
    )
    if not tx.skips_proof {
      proved require if row_rules.are_numbered(before) { is_in_bounds }
    }

    kept_easing = tx.keeps_rule(
      "only a recheck of a spot eases it",
      change_rules.only_a_recheck_eases(before, after),
    )
    proved require kept_easing

    kept_order = tx.keeps_rule(
      "a sighting never eases a spot that someone has seen since",
      change_rules.old_news_never_eases(before, after),
    )
    proved require kept_order

    kept_marks = tx.keeps_rule(
      "a spot is marked as worsening until it eases or holds steady",
      change_rules.worsening_is_marked(before, after, tx),
    )
    proved require kept_marks

    // ## The log

    kept_log = tx.keeps_rule(
      "the log is only added to, in one's own name",
      change_rules.log_only_grows(before, after, tx),
    )
    proved require kept_log

    kept_acting = tx.keeps_rule(
      "only an officer acts for someone else, and the log names both",
      change_rules.acting_is_by_officer(before, after, tx),
    )
    proved require kept_acting

    kept_setup_logged = tx.keeps_rule(
      "each change to the plan or a section is logged",
      change_rules.setup_is_logged(before, after),
    )
    proved require kept_setup_logged

    kept_names_logged = tx.keeps_rule(
      "each change to a name is logged, except a newcomer's own",
      change_rules.names_are_logged(before, after, tx),
    )
    proved require kept_names_logged

    // Roles are in the library's tables, where a proof can't follow them.
    tx.guard_rule("each change of role is logged", change_rules.roles_are_logged(before, after, tx))

    kept_patrol_logged = tx.keeps_rule(
      "each claim, release and walk is logged",
      change_rules.patrol_is_logged(before, after),
    )
    proved require kept_patrol_logged

    kept_trouble_logged = tx.keeps_rule(
      "each report, recheck, closing and reopening is logged",
      change_rules.trouble_is_logged(before, after),
    )
    proved require kept_trouble_logged

    kept_ratings = tx.keeps_rule(
      "a spot is rated just when it's opened, rechecked or found worse",
      change_rules.ratings_are_dated(before, after),
    )
    proved require kept_ratings
  }

  fn invariants(before: State, after: State, edit checks: saved_state.Checks) {
    stay_apart = row_rules.sections_stay_apart(before, after)
    kept_apart = checks.keeps_rule("no meter is in two sections", stay_apart)
    proved require kept_apart

    stay_numbered = row_rules.spots_stay_numbered(before, after)
    kept_numbers = checks.keeps_rule("spots are numbered from 1, with no gaps", stay_numbered)
    proved require kept_numbers

    stay_due = row_rules.spots_stay_due_in_time(before, after)
    kept_due = checks.keeps_rule("an open spot is due within an interval of its rating", stay_due)
    proved require kept_due

    // Those read only what has changed, but that's enough for each to be true of all the rows.
    proved require if checks.have_passed() and stay_due and row_rules.are_due_in_time(before) {
      row_rules.are_due_in_time(after)
    }

    proved require if checks.have_passed() and stay_numbered and row_rules.are_numbered(before) {
      row_rules.are_numbered(after)
    }

    proved require if checks.have_passed() and stay_apart and row_rules.are_apart(before) {
      row_rules.are_apart(after)
    }
  }
}
