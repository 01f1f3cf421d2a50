// What the server saves, and the rules that it follows. Rows are held in memory, and each change is
// synced to a log on disk before the reply is sent.
part references

import server/members
import server/private_rows { Private }
import server/saved_state
import server/store
import ../share/career { Career }
import ../share/offers { max_offers, ScriptedOffer }
import ../share/pictures { max_pictures, Picture }
import ./audit
import ./roles { Role }

// A form shows the message that follows each `where`.
pub type UserName = Text
  where not it.is_blank() and it.char_count() <= 100, "Enter a name of up to 100 characters."

pub type Title = Text
  where not it.is_blank() and it.char_count() <= 80, "Enter a title of up to 80 characters."

pub type Blurb = Text where it.char_count() <= 400, "Keep the introduction to 400 characters."

pub type Note = Text where it.char_count() <= 2_000, "Keep the note to 2,000 characters."

pub type ClassName = Text
  where not it.is_blank() and it.char_count() <= 60, "Enter a name of up to 60 characters."

pub data Heading { title: Title, blurb: Blurb }

pub type Status = draft | open | closed

pub type Audience = everyone | classes

// The part of a series that its audience may see once it's open.
pub data Series {
  mentor_id: Text,
  heading: Heading,
  status: Status = :draft,
  pictures: List<Picture> = [],
  offer_ids: List<Text> = [],  // in the order that trainees meet them
  audience: Audience = :everyone,
}
  where pictures.size <= max_pictures
    and offer_ids.size <= max_offers
    and (status is :draft or offer_ids.size > 0)

pub data SeriesIndexes { mentor: store.Index<Text> }

pub SeriesIndexes is store.Indexes<Text, Series> {
  fn add_keys(edit self, _id: Text, series: Series) { @mentor.add(series.mentor_id) }
}

pub const max_members = 100

pub data Class { mentor_id: Text, name: ClassName, member_ids: List<Text> = [] }
  where member_ids.size <= max_members

pub fn Class.without(self, member_id: Str) -> Class {
  Class { ..self, member_ids: @member_ids.filter(id => id != member_id) }
}

pub data ClassIndexes { mentor: store.Index<Text> }

pub ClassIndexes is store.Indexes<Text, Class> {
  fn add_keys(edit self, _id: Text, class: Class) { @mentor.add(class.mentor_id) }
}

pub data SavedOffer { scripted: ScriptedOffer }

// A career has no class if its series is for everyone.
pub data SavedCareer { career: Career, last_played: Moment, class_id: Text? = none }

pub type OfferNumber = Int where 1 <= it <= max_offers

// Says that a class has been given a series, and how far it may go. One that was given it earlier
// has a lower `order`.
pub data Release { order: Int, up_to: OfferNumber = 1 }

// What became of a trainee's latest mail about a release, of those that the relay has taken or that
// were lost.
pub data LastDelivery { mail_id: Text, is_lost: Bool }

pub LastDelivery is store.Row { mail_id as "notice_id" }

pub type State {
  // By user id. Show these to others, and not email addresses.
  pub names: store.Table<Text, UserName> = store.Table(),
  pub series: store.Table<Text, Series, store.InMemory, SeriesIndexes> = store.Table(),  // by id

  // By series id and offer id. Each is owned by its series' mentor.
  pub offers: store.Table<(Text, Text), Private<SavedOffer>> = store.Table(),

  // By series id and trainee id. Each is owned by its trainee, since it would show the later offers
  // to anyone who is behind them.
  pub careers: store.Table<(Text, Text), Private<SavedCareer>> = store.Table(),

  // What a mentor has written to a trainee, with the same key and owner as their career.
  pub notes: store.Table<(Text, Text), Private<Note>> = store.Table(),

  pub classes: store.Table<Text, Class, store.InMemory, ClassIndexes> = store.Table(),  // by id
  pub releases: store.Table<(Text, Text), Release> = store.Table(),  // by series id and class id

  // With the same key as the career that the mail was about.
  pub last_deliveries: store.Table<(Text, Text), LastDelivery> = store.Table(),
}

pub State is store.Tables { last_deliveries as "last_mails" }

pub const database = saved_state.Database<State>.new()

// Users sign in with an email address that they've shown is theirs. Their session is in a cookie.
pub const store_options: saved_state.Options = saved_state.Options {
  members: members.Options {
    token_transport: :cookie,
    names: :confirmed_emails,
    // So that an admin who leaves can be removed by another. Any admin can then demote or disable
    // the rest, so say that in your README.
    top_role: Role.admin.rank(),
  },
}

pub State is saved_state.Stored {
  keeps_members = true
  keeps_jobs = true
  staff_role = Role.mentor.rank()  // The lowest rank for an export that takes `Staff`.

  // This runs after every change, whichever mutation, job or sign-up made it. If a rule is broken,
  // nothing is saved. Each `proved require` shows that no mutation can break its rule.
  fn rules(before: State, after: State, edit tx: saved_state.Tx) {
    // A new table won't compile until it's listed here. Give it a rule, or write `name: _`.
    State { names, series, offers, careers, notes, classes, releases, last_deliveries } = after

    only_own_name = names.all_changes(before.names, (member_id, _, _) => member_id == tx.user_id)
    tx.guard_rule(
      "only a mentor can set someone else's name",
      only_own_name or tx.role >= Role.mentor.rank(),
    )

    only_own_series = series.all_changes(before.series, (_, old_row, new_row) => {
      was = old_row else return new_row?.mentor_id == tx.user_id
      if was.mentor_id == tx.user_id { return new_row is none or new_row?.mentor_id == tx.user_id }
      tx.role >= Role.admin.rank()
        and was.status is :open
        and new_row == Series { ..was, status: :closed }
    })

    kept_own_series =
      tx.keeps_rule("only its mentor changes a series, but an admin may close it", only_own_series)
    proved require kept_own_series

    only_own_offers = offers.all_changes(before.offers, (key, _, _) => {
      before.is_draft_of(key.0, tx.user_id)
        or (not before.series.has(key.0) and after.is_draft_of(key.0, tx.user_id))
    })

    kept_own_offers = tx.keeps_rule("offers only change in their mentor's draft", only_own_offers)
    proved require kept_own_offers

    is_fixed = series.all_changes(before.series, (id, old_row, new_row) => {
      was = old_row else return true
      if was.status is :draft { return true }
      now = new_row else return false
      now.offer_ids == was.offer_ids
        and now.pictures == was.pictures
        and ((now.status is not :draft and now.audience == was.audience)
          or careers.count_under(id) == 0)
    })

    kept_fixed = tx.keeps_rule("a series is fixed once anyone has begun it", is_fixed)
    proved require kept_fixed

    only_own_career = careers.all_changes(
      before.careers,
      (key, _, row) => key.1 == tx.user_id and row?.owner == tx.user_id,
    )
    kept_own_career = tx.keeps_rule("only its trainee moves in a career", only_own_career)
    proved require kept_own_career

    only_goes_on = careers.all_changes(before.careers, (key, old_row, new_row) => {
      now = career_in(new_row else return false)
      was = career_in(old_row else return now == Career {} and after.is_open_to(key.0, key.1))
      now.continues(was) and now.turns.size <= was.turns.size + 1
    })

    kept_going_on =
      tx.keeps_rule("a career goes an offer at a time, and nothing is undone", only_goes_on)
    proved require kept_going_on

    is_fair = careers.all_changes(before.careers, (key, old_row, new_row) => {
      (was, now) = (career_in(old_row else return true), career_in(new_row else return true))
      offer_id = before.series.get(key.0)?.offer_ids.get(was.turns.size) else return now == was
      row = before.offers.get((key.0, offer_id)) else return false
      now == was or audit.is_fair_step(was, now, offer_in(row))
    })

    kept_fair = tx.keeps_rule("an answer fits the offer that was on the table", is_fair)
    proved require kept_fair

    only_mentors_notes =
      notes.all_changes(before.notes, (key, _, _) => series.get(key.0)?.mentor_id == tx.user_id)
    kept_notes = tx.keeps_rule("only a series' mentor writes its notes", only_mentors_notes)
    proved require kept_notes

    only_own_classes = classes.all_changes(before.classes, (_, old_row, new_row) => {
      was = old_row else return new_row?.mentor_id == tx.user_id
      if was.mentor_id == tx.user_id { return new_row is none or new_row?.mentor_id == tx.user_id }

      // An account loses its name only when its invitation is withdrawn.
      now = new_row else return false
      now.mentor_id == was.mentor_id
        and now.name == was.name
        and now.member_ids.all(id => was.member_ids.has(id))
        and was.member_ids.all(id => now.member_ids.has(id) or not names.has(id))
    })

    kept_own_classes = tx.keeps_rule(
      "only its mentor changes a class, but a withdrawn invitation leaves it",
      only_own_classes,
    )
    proved require kept_own_classes

    only_own_releases = releases.all_changes(before.releases, (key, old_row, _) => {
      before.series.get(key.0)?.mentor_id == tx.user_id
        and (old_row is not none or classes.get(key.1)?.mentor_id == tx.user_id)
    })

    kept_own_releases =
      tx.keeps_rule("only its mentor gives out a series, to their own classes", only_own_releases)
    proved require kept_own_releases

    only_members_begin = careers.all_changes(before.careers, (key, old_row, new_row) => {
      class_id = class_in(new_row else return true)
      if old_row is some(was) { return class_id == class_in(was) }
      before.lets_in(key.0, key.1, class_id)
    })

    kept_members = tx.keeps_rule(
      "a career begins in a class of its trainee's, and stays there",
      only_members_begin,
    )
    proved require kept_members

    only_released = careers.all_changes(before.careers, (key, old_row, _) => {
      was = old_row else return true
      class_id = class_in(was) else return true
      before.releases.get((key.0, class_id)) is some(release)
        and career_in(was).turns.size < release.up_to
    })

    kept_released = tx.keeps_rule("only an offer that's released is answered", only_released)
    proved require kept_released

    takes_nothing_away = releases.all_changes(before.releases, (key, old_row, new_row) => {
      was = old_row else return true
      before.is_draft_of(key.0, tx.user_id)  // which has no careers
        or after.covers_reached(key.0, key.1, was.up_to, new_row?.up_to else 0)
    })

    kept_reached =
      tx.keeps_rule("a trainee keeps every offer that they've reached", takes_nothing_away)
    proved require kept_reached

    only_the_queue =
      last_deliveries.all_changes(before.last_deliveries, (_, _, _) => tx.user_id == "")
    tx.guard_rule("no user changes what became of a mail", only_the_queue)

    // No mutation can break a reference, so none is ever refused by the guards in `invariants`.
    if not tx.skips_proof {
      proved require if before.is_whole() { after.is_whole() }

      // Whatever the rules above say, no change to any table takes back an offer that's been shown.
      proved require if before.is_whole() {
        every series_id: Text, trainee_id: Text {
          after.reached_at(series_id, trainee_id) >= before.reached_at(series_id, trainee_id)
        }
      }
    }
  }

  // These are proved too, and a release tests them on the rows that it starts with.
  fn invariants(before: State, after: State, edit checks: saved_state.Checks) {
    stays_sound = after.careers.all_changes(before.careers, (_, old_row, new_row) => {
      was_sound = old_row.map(row => career_in(row).is_sound()) else true
      not was_sound or career_in(new_row else return true).is_sound()
    })

    kept_sound = checks.keeps_rule("an exclusive license never overlaps another", stays_sound)
    proved require kept_sound

    // An offer's reference can be broken from either end. `rules` keeps a career's series in place.
    has_offers = after.series.all_changes(
      before.series,
      (id, _, row) => after.has_offers(id, row else return true),
    )
    keeps_offers = after.offers.all_changes(before.offers, (key, _, _) => {
      series = after.series.get(key.0) else return true
      not series.offer_ids.has(key.1) or after.has_offer(key.0, series, key.1)
    })

    checks.guard_rule("a series has its offers and their pictures", has_offers and keeps_offers)

    has_series = after.careers.all_changes(
      before.careers,
      (key, _, row) => after.fits_series(key.0, row else return true),
    )
    checks.guard_rule("a career has a series, and ends at its last offer", has_series)

    has_class = after.careers.all_changes(
      before.careers,
      (key, _, row) => after.fits_class(key.0, row else return true),
    )
    checks.guard_rule("a career is within its class's release", has_class)

    has_both_ends = after.releases.all_changes(
      before.releases,
      (key, _, row) => after.can_have(key.0, key.1, row else return true),
    )
    keeps_classes = after.classes.all_changes(before.classes, (id, _, row) => {
      row is not none or after.releases.all().keys().all(key => key.1 != id)
    })

    checks.guard_rule("a release has its series and its class", has_both_ends and keeps_classes)
  }
}

fn State.is_draft_of(self, series_id: Str, mentor_id: Str) -> Bool {
  @series.get(series_id) is some(series)
    and series.mentor_id == mentor_id
    and series.status is :draft
}

fn State.is_open_to(self, series_id: Str, trainee_id: Str) -> Bool {
  @series.get(series_id) is some(series)
    and series.mentor_id != trainee_id
    and series.status is :open
}

fn State.lets_in(self, series_id: Str, trainee_id: Str, class_id: Text?) -> Bool {
  audience = @series.get(series_id)?.audience
  id = class_id else return audience == :everyone
  audience == :classes
    and @releases.has((series_id, id))
    and @classes.get(id) is some(class)
    and class.member_ids.has(trainee_id)
}

// Whether `now` still has each offer that a career in this class reached while `was` were released.
fn State.covers_reached(self, series_id: Text, class_id: Text, was: Int, now: Int) -> Bool {
  claim result == every trainee_id: Text {
    if @careers.row((series_id, trainee_id)) is some(row) and class_in(row) == class_id {
      now >= min(career_in(row).turns.size + 1, was)
    }
  }

  for key in @careers.all().under(series_id).keys() {
    row = @careers.get(key) else panic("that key was just listed")
    if class_in(row) == class_id and now < min(career_in(row).turns.size + 1, was) { return false }
  }

  true
}

// main.stet lets only the rules call these three.
fn career_in(row: Private<SavedCareer>) -> Career {
  row.read(private_rows.read_as(row.owner))?.career else never
}

fn class_in(row: Private<SavedCareer>) -> Text? {
  (row.read(private_rows.read_as(row.owner)) else never).class_id
}

fn offer_in(row: Private<SavedOffer>) -> ScriptedOffer {
  row.read(private_rows.read_as(row.owner))?.scripted else never
}
