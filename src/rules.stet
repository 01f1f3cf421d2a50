// The rules that every change to the saved data has to pass. They check the exports, so they work
// things out for themselves, and don't call access.stet or share/progress.stet.
part of state

pub State is saved_state.Stored {
  keeps_members = true
  keeps_jobs = true
  staff_role = Role.mentor.rank()  // The lowest rank for an export that takes `Staff`.

  // This runs after every change, whichever mutation, job or sign-up made it. If a rule is broken,
  // nothing is saved. Each `proved require` shows that no mutation can break its rule.
  fn rules(before: State, after: State, edit tx: saved_state.Tx) {
    // A new table won't compile until it's listed here. Give it a rule below.
    State {
      names: _,
      series: _,
      offers: _,
      notes: _,
      classes: _,
      releases: _,
      careers: _,
      last_deliveries: _,
    } = after

    name_rules(before, after, edit tx)
    series_rules(before, after, edit tx)
    note_rules(before, after, edit tx)
    class_rules(before, after, edit tx)
    release_rules(before, after, edit tx)
    career_rules(before, after, edit tx)
    mail_rules(before, after, edit tx)

    // No mutation can break a reference, so none is ever refused by the guards in `invariants`.
    if not tx.skips_proof {
      proved require if before.is_whole() { after.is_whole() }

      // Whatever the rules above say, no change to any table takes back an offer that's been shown.
      proved require if before.is_whole() {
        every series_id: Text, trainee_id: Text {
          after.reached_at(series_id, trainee_id) >= before.reached_at(series_id, trainee_id)
        }
      }
    }
  }

  // These are proved too, and a release tests them on the rows that it starts with.
  fn invariants(before: State, after: State, edit checks: saved_state.Checks) {
    stays_sound = after.careers.all_changes(before.careers, (_, old_row, new_row) => {
      was_sound = old_row.map(row => career_in(row).is_sound()) else true
      not was_sound or career_in(new_row else return true).is_sound()
    })

    kept_sound = checks.keeps_rule("an exclusive license never overlaps another", stays_sound)
    proved require kept_sound

    // An offer's reference can be broken from either end. `rules` keeps a career's series in place.
    has_offers = after.series.all_changes(
      before.series,
      (id, _, row) => after.has_offers(id, row else return true),
    )
    keeps_offers = after.offers.all_changes(before.offers, (key, _, _) => {
      series = after.series.get(key.0) else return true
      not series.offer_ids.has(key.1) or after.has_offer(key.0, series, key.1)
    })

    checks.guard_rule("a series has its offers and their pictures", has_offers and keeps_offers)

    has_series = after.careers.all_changes(
      before.careers,
      (key, _, row) => after.fits_series(key.0, row else return true),
    )
    checks.guard_rule("a career has a series, and ends at its last offer", has_series)

    has_class = after.careers.all_changes(
      before.careers,
      (key, _, row) => after.fits_class(key.0, row else return true),
    )
    checks.guard_rule("a career is within its class's release", has_class)

    has_both_ends = after.releases.all_changes(
      before.releases,
      (key, _, row) => after.can_have(key.0, key.1, row else return true),
    )
    keeps_classes = after.classes.all_changes(before.classes, (id, _, row) => {
      row is not none or after.releases.all().keys().all(key => key.1 != id)
    })

    checks.guard_rule("a release has its series and its class", has_both_ends and keeps_classes)
  }
}

// ## The rules, by what they guard

fn name_rules(before: State, after: State, edit tx: saved_state.Tx) {
  only_own_name =
    after.names.all_changes(before.names, (member_id, _, _) => member_id == tx.user_id)
  tx.guard_rule(
    "only a mentor can set someone else's name",
    only_own_name or tx.role >= Role.mentor.rank(),
  )
}

fn series_rules(before: State, after: State, edit tx: saved_state.Tx) {
  only_own_series = after.series.all_changes(before.series, (_, old_row, new_row) => {
    was = old_row else return new_row?.mentor_id == tx.user_id
    if was.mentor_id == tx.user_id { return new_row is none or new_row?.mentor_id == tx.user_id }
    tx.role >= Role.admin.rank()
      and was.status is :open
      and new_row == Series { ..was, status: :closed }
  })

  kept_own_series =
    tx.keeps_rule("only its mentor changes a series, but an admin may close it", only_own_series)
  proved require kept_own_series

  only_own_offers = after.offers.all_changes(before.offers, (key, _, _) => {
    before.is_draft_of(key.0, tx.user_id)
      or (not before.series.has(key.0) and after.is_draft_of(key.0, tx.user_id))
  })

  kept_own_offers = tx.keeps_rule("offers only change in their mentor's draft", only_own_offers)
  proved require kept_own_offers

  is_fixed = after.series.all_changes(before.series, (id, old_row, new_row) => {
    was = old_row else return true
    if was.status is :draft { return true }
    now = new_row else return false
    now.offer_ids == was.offer_ids
      and now.pictures == was.pictures
      and ((now.status is not :draft and now.audience == was.audience)
        or after.careers.count_under(id) == 0)
  })

  kept_fixed = tx.keeps_rule("a series is fixed once anyone has begun it", is_fixed)
  proved require kept_fixed
}

fn note_rules(before: State, after: State, edit tx: saved_state.Tx) {
  only_mentors_notes = after.notes.all_changes(
    before.notes,
    (key, _, _) => after.series.get(key.0)?.mentor_id == tx.user_id,
  )
  kept_notes = tx.keeps_rule("only a series' mentor writes its notes", only_mentors_notes)
  proved require kept_notes
}

fn class_rules(before: State, after: State, edit tx: saved_state.Tx) {
  only_own_classes = after.classes.all_changes(before.classes, (_, old_row, new_row) => {
    was = old_row else return new_row?.mentor_id == tx.user_id
    if was.mentor_id == tx.user_id { return new_row is none or new_row?.mentor_id == tx.user_id }

    // An account loses its name only when its invitation is withdrawn.
    now = new_row else return false
    now.mentor_id == was.mentor_id
      and now.name == was.name
      and now.member_ids.all(id => was.member_ids.has(id))
      and was.member_ids.all(id => now.member_ids.has(id) or not after.names.has(id))
  })

  kept_own_classes = tx.keeps_rule(
    "only its mentor changes a class, but a withdrawn invitation leaves it",
    only_own_classes,
  )
  proved require kept_own_classes
}

fn release_rules(before: State, after: State, edit tx: saved_state.Tx) {
  only_own_releases = after.releases.all_changes(before.releases, (key, old_row, _) => {
    before.series.get(key.0)?.mentor_id == tx.user_id
      and (old_row is not none or after.classes.get(key.1)?.mentor_id == tx.user_id)
  })

  kept_own_releases =
    tx.keeps_rule("only its mentor gives out a series, to their own classes", only_own_releases)
  proved require kept_own_releases

  takes_nothing_away = after.releases.all_changes(before.releases, (key, old_row, new_row) => {
    was = old_row else return true
    before.is_draft_of(key.0, tx.user_id)  // which has no careers
      or after.covers_reached(key.0, key.1, was.up_to, new_row?.up_to else 0)
  })

  kept_reached =
    tx.keeps_rule("a trainee keeps every offer that they've reached", takes_nothing_away)
  proved require kept_reached
}

fn career_rules(before: State, after: State, edit tx: saved_state.Tx) {
  only_own_career = after.careers.all_changes(
    before.careers,
    (key, _, row) => key.1 == tx.user_id and row?.owner == tx.user_id,
  )
  kept_own_career = tx.keeps_rule("only its trainee moves in a career", only_own_career)
  proved require kept_own_career

  only_goes_on = after.careers.all_changes(before.careers, (key, old_row, new_row) => {
    now = career_in(new_row else return false)
    earlier = old_row else return now == Career {} and after.is_anothers_open_series(key.0, key.1)
    was = career_in(earlier)
    now.continues(was) and now.turns.size <= was.turns.size + 1
  })

  kept_going_on =
    tx.keeps_rule("a career goes an offer at a time, and nothing is undone", only_goes_on)
  proved require kept_going_on

  is_fair = after.careers.all_changes(before.careers, (key, old_row, new_row) => {
    (was, now) = (career_in(old_row else return true), career_in(new_row else return true))
    offer_id = before.series.get(key.0)?.offer_ids.get(was.turns.size) else return now == was
    row = before.offers.get((key.0, offer_id)) else return false
    now == was or audit.is_fair_step(was, now, offer_in(row))
  })

  kept_fair = tx.keeps_rule("an answer fits the offer that was on the table", is_fair)
  proved require kept_fair

  only_members_begin = after.careers.all_changes(before.careers, (key, old_row, new_row) => {
    class_id = class_in(new_row else return true)
    if old_row is some(was) { return class_id == class_in(was) }
    before.lets_in(key.0, key.1, class_id)
  })

  kept_members = tx.keeps_rule(
    "a career begins in a class of its trainee's, and stays there",
    only_members_begin,
  )
  proved require kept_members

  only_released = after.careers.all_changes(before.careers, (key, old_row, _) => {
    was = old_row else return true
    class_id = class_in(was) else return true
    before.releases.get((key.0, class_id)) is some(release)
      and career_in(was).turns.size < release.up_to
  })

  kept_released = tx.keeps_rule("only an offer that's released is answered", only_released)
  proved require kept_released
}

fn mail_rules(before: State, after: State, edit tx: saved_state.Tx) {
  // The id is "" in a background job's change, such as the mail queue's. It's "" in a visitor's
  // too, so an export that's `by anyone` mustn't write this table.
  is_for_no_user = tx.user_id == ""
  only_the_queue =
    after.last_deliveries.all_changes(before.last_deliveries, (_, _, _) => is_for_no_user)
  tx.guard_rule("no user changes what became of a mail", only_the_queue)
}

// ## What the rules ask of the rows

fn State.is_draft_of(self, series_id: Str, mentor_id: Str) -> Bool {
  @series.get(series_id) is some(series)
    and series.mentor_id == mentor_id
    and series.status is :draft
}

fn State.is_anothers_open_series(self, series_id: Str, trainee_id: Str) -> Bool {
  @series.get(series_id) is some(series)
    and series.mentor_id != trainee_id
    and series.status is :open
}

fn State.lets_in(self, series_id: Str, trainee_id: Str, class_id: Text?) -> Bool {
  audience = @series.get(series_id)?.audience
  id = class_id else return audience == :everyone
  audience == :classes
    and @releases.has((series_id, id))
    and @classes.get(id) is some(class)
    and class.member_ids.has(trainee_id)
}

// Whether `now` still has each offer that a career in this class reached while `was` were released.
fn State.covers_reached(self, series_id: Text, class_id: Text, was: Int, now: Int) -> Bool {
  claim result == every trainee_id: Text {
    if @careers.row((series_id, trainee_id)) is some(row) and class_in(row) == class_id {
      now >= min(career_in(row).turns.size + 1, was)
    }
  }

  for key in @careers.all().under(series_id).keys() {
    row = @careers.get(key) else panic("that key was just listed")
    if class_in(row) == class_id and now < min(career_in(row).turns.size + 1, was) { return false }
  }

  true
}

// main.stet lets only the rules call these three.
fn career_in(row: Private<SavedCareer>) -> Career {
  row.read(private_rows.read_as(row.owner))?.career else never
}

fn class_in(row: Private<SavedCareer>) -> Text? {
  (row.read(private_rows.read_as(row.owner)) else never).class_id
}

fn offer_in(row: Private<SavedOffer>) -> ScriptedOffer {
  row.read(private_rows.read_as(row.owner))?.scripted else never
}
