// Who may see and do what. Queries and mutations get their rows from these functions, and don't
// test the user themselves.
import calls
import server/backend { User }
import server/members { Member }
import server/private_rows
import ../share/career { Career, Move }
import ../share/offers { ScriptedOffer }
import ../share/progress { Progress }
import ../share/story { Story }
import ../share/wording
import ./audit
import ./roles { Role }
import ./state { Class, Note, Release, SavedCareer, Series, State }

const no_such_series = "That series doesn't exist, or isn't one that you can see."
const no_such_class = "That class doesn't exist, or isn't one that you can see."
const no_such_career = "That career hasn't been begun, or isn't one that you can see."

// ## Roles

pub fn is_mentor(user: User) -> Bool { user.role >= Role.mentor.rank() }
pub fn is_admin(user: User) -> Bool { user.role >= Role.admin.rank() }

pub fn check_mentor(user: User) {
  if not is_mentor(user) { fail calls.forbidden("Only a mentor can use the studio.") }
}

pub fn check_admin(user: User) {
  if not is_admin(user) { fail calls.forbidden("You aren't allowed to do that.") }
}

// Whether People offers to change this account. The library refuses the rest by itself.
pub fn may_change_account(user: User, member: Member) -> Bool {
  member.role < user.role or (member.role == user.role and is_admin(user) and member.id != user.id)
}

// ## Series

pub fn is_author(user: User, series: Series) -> Bool { series.mentor_id == user.id }

// An open series is seen by its audience, its author and the admins. Those who have begun one still
// see it once it's closed, or they've left their class.
pub fn listed_series_ids(db: State, user: User) -> List<Text> {
  db.series.all().reversed().keys().filter(id => is_listed(db, user, id))
}

pub fn listed_series(db: State, user: User, id: Str) -> Series {
  if db.series.get(id) is some(series) and is_listed(db, user, id) { return series }
  fail calls.not_found(no_such_series)
}

fn is_listed(db: State, user: User, id: Str) -> Bool {
  if db.careers.has((id, user.id)) { return true }
  db.series.get(id) is some(series)
    and series.status is :open
    and (is_author(user, series) or is_admin(user) or is_in_audience(db, user, id, series))
}

pub fn is_in_audience(db: State, user: User, id: Str, series: Series) -> Bool {
  series.audience is :everyone or first_class_id(db, user, id) is not none
}

// Of the user's classes, the one that was given this series first.
fn first_class_id(db: State, user: User, series_id: Str) -> Text? {
  claim if result is some(first) { db.reaches(series_id, first, user.id) }
  claim every other: Text {
    if db.reaches(series_id, other, user.id) {
      result is some(first) and db.order_at(series_id, first) <= db.order_at(series_id, other)
    }
  }

  given = db.releases.all().under(series_id).keys()
  joined = given.filter(key => db.classes.get(key.1)?.member_ids.has(user.id) == true)
  prove every other: Text {
    db.reaches(series_id, other, user.id) == joined.has((series_id, other))
  }

  joined.min_by(key => db.releases.get(key)?.order else panic("that key was just listed"))?.1
}

// ## A mentor's own series

pub fn own_series_ids(db: State, user: User) -> List<Text> {
  check_mentor(user)
  db.series.all_with_key(it => it.mentor, user.id).reversed().keys()
}

pub fn own_series(db: State, user: User, id: Str) -> Series {
  claim if succeeds { result.mentor_id == user.id }

  check_mentor(user)
  if db.series.get(id) is some(series) and is_author(user, series) { return series }
  fail calls.not_found(no_such_series)
}

pub fn own_draft(db: State, user: User, id: Str) -> Series {
  series = own_series(db, user, id)
  if series.status is not :draft {
    fail calls.forbidden("This series has been opened, and only a draft can be changed.")
  }

  series
}

pub fn own_offer(db: State, user: User, series_id: Str, id: Str) -> ScriptedOffer {
  claim if succeeds { db.offers.get((series_id, id))?.owner == user.id }

  check_mentor(user)
  gone = calls.not_found("That offer has been removed.")
  stored = db.offers.get((series_id, id)) else fail gone
  stored.read(private_rows.read_as(user.id))?.scripted else fail gone
}

pub fn trainee_ids(db: State, user: User, series_id: Str) -> List<Text> {
  _ = own_series(db, user, series_id)
  db.careers.all().under(series_id).keys().map(key => key.1)
}

// Whether a mail to this trainee about the user's series was given up on, and no later one taken.
pub fn has_lost_mail(db: State, user: User, series_id: Str, trainee_id: Str) -> Bool {
  claim if succeeds { db.series.get(series_id)?.mentor_id == user.id }

  _ = own_series(db, user, series_id)
  db.last_deliveries.get((series_id, trainee_id))?.is_lost == true
}

// ## A mentor's own classes

pub fn own_class_ids(db: State, user: User) -> List<Text> {
  check_mentor(user)
  db.classes.all_with_key(it => it.mentor, user.id).keys()
}

pub fn own_class(db: State, user: User, id: Str) -> Class {
  claim if succeeds { result.mentor_id == user.id }

  check_mentor(user)
  if db.classes.get(id) is some(class) and class.mentor_id == user.id { return class }
  fail calls.not_found(no_such_class)
}

pub fn own_release(db: State, user: User, series_id: Str, class_id: Str) -> Release {
  _ = (own_series(db, user, series_id), own_class(db, user, class_id))
  db.releases.get((series_id, class_id))
    else fail calls.not_found("That class doesn't have this series.")
}

pub data ClassCareer { trainee_id: Text, settled: Size }

// This class's careers in the user's series, whether or not their trainees are still its members.
pub fn careers_in(db: State, user: User, series_id: Str, class_id: Str) -> List<ClassCareer> {
  claim if succeeds {
    every it in result {
      db.class_at(series_id, it.trainee_id) == class_id
        and db.career_at(series_id, it.trainee_id)?.turns.size == it.settled
    }
  }

  claim if succeeds {
    every id: Text {
      if db.class_at(series_id, id) == class_id and db.career_at(series_id, id) is some(career) {
        result.has(ClassCareer { trainee_id: id, settled: career.turns.size })
      }
    }
  }

  trainee_ids(db, user, series_id).filter_map(id => {
    saved = saved_career(db, user, series_id, id) else panic("a mentor sees each of their trainees")
    if saved.class_id != class_id { return none }
    ClassCareer { trainee_id: id, settled: saved.career.turns.size }
  })
}

pub fn has_career_in(db: State, user: User, series_id: Str, class_id: Str) -> Bool {
  claim if succeeds {
    result == any id: Text { db.class_at(series_id, id) == class_id }
  }

  not careers_in(db, user, series_id, class_id).is_empty()
}

// The most offers that any career of this class has settled, or none if it has no career in the
// user's series.
pub fn most_settled(db: State, user: User, series_id: Str, class_id: Str) -> Size? {
  claim if succeeds {
    every id: Text {
      if db.class_at(series_id, id) == class_id and db.career_at(series_id, id) is some(career) {
        result is some(most) and career.turns.size <= most
      }
    }
  }

  claim if succeeds and result is some(most) {
    any id: Text {
      db.class_at(series_id, id) == class_id and db.career_at(series_id, id)?.turns.size == most
    }
  }

  careers_in(db, user, series_id, class_id).map(it => it.settled).max()
}

// ## An admin's say in anyone's series

pub fn may_close(user: User, series: Series) -> Bool { is_admin(user) and series.status is :open }

// The role is tested first, so that nobody else learns whether the series exists.
pub fn series_to_close(db: State, user: User, id: Str) -> Series {
  if not is_admin(user) {
    fail calls.forbidden("Only an admin can close a series from its card.")
  }

  if db.series.get(id) is some(series) and series.status is not :draft { return series }
  fail calls.not_found(no_such_series)
}

// ## Careers

// Returns none for a series that's for everyone, and fails if the user may not begin it.
pub fn class_to_begin_in(db: State, user: User, series_id: Str) -> Text? {
  series = db.series.get(series_id) else fail calls.not_found(no_such_series)
  if is_author(user, series) {
    fail calls.forbidden("You know this series' secrets, so you can only rehearse it.")
  }

  if not is_in_audience(db, user, series_id, series) { fail calls.not_found(no_such_series) }
  match series.status {
    :draft => fail calls.not_found(no_such_series)
    :closed => fail calls.forbidden("This series has been closed to new trainees.")
    :open => if series.audience is :classes { first_class_id(db, user, series_id) } else { none }
  }
}

fn may_follow(db: State, user: User, series_id: Str, trainee_id: Str) -> Bool {
  user.id == trainee_id or (is_mentor(user) and db.series.get(series_id)?.mentor_id == user.id)
}

// Returns none if there's no such career, or the user may not see it.
pub fn saved_career(db: State, user: User, series_id: Str, trainee_id: Str) -> SavedCareer? {
  claim if result is not none {
    user.id == trainee_id or db.series.get(series_id)?.mentor_id == user.id
  }

  if not may_follow(db, user, series_id, trainee_id) { return none }
  stored = try db.careers.get((series_id, trainee_id))
  stored.read(private_rows.read_as(trainee_id))
}

// The name is all that a trainee is told of their career's class.
pub fn career_class_name(db: State, user: User, series_id: Str) -> Text? {
  class_id = try saved_career(db, user, series_id, user.id)?.class_id
  db.classes.get(class_id)?.name else panic("a class stays once it has a career")
}

// Returns "" if there's no note, or the user may not see it.
pub fn note(db: State, user: User, series_id: Str, trainee_id: Str) -> Note {
  claim result == "" or user.id == trainee_id or db.series.get(series_id)?.mentor_id == user.id

  if not may_follow(db, user, series_id, trainee_id) { return "" }
  stored = db.notes.get((series_id, trainee_id)) else return ""
  stored.read(private_rows.read_as(trainee_id)) else ""
}

// A career that has no class may meet all of its series' offers.
pub fn progress_of(db: State, series_id: Str, series: Series, saved: SavedCareer) -> Progress {
  (settled, offer_count) = (saved.career.turns.size, series.offer_ids.size)
  class_id = saved.class_id else return Progress { settled, released: offer_count, offer_count }
  release = db.releases.get((series_id, class_id))
    else panic("a class keeps a series once it has a career in it")
  Progress { settled, released: release.up_to, offer_count }
}

// This is the only way for a trainee to see an offer.
pub fn story_of(db: State, user: User, series_id: Str, trainee_id: Str) -> Story {
  claim if succeeds {
    saved_career(db, user, series_id, trainee_id) is some(own)
      and result.offers.size <= own.career.turns.size + 1
  }

  saved = saved_career(db, user, series_id, trainee_id) else fail calls.not_found(no_such_career)
  series = db.series.get(series_id) else panic("a series stays once anyone has begun it")
  script = series.offer_ids.map(id => hidden_offer(db, series_id, id))
  Story(series.pictures, script, saved.career, progress_of(db, series_id, series, saved).released)
}

// Plays the client's side, so that their needs don't leave this module. It saves nothing.
pub fn after_move(db: State, user: User, series_id: Str, move: Move) -> Career {
  saved = saved_career(db, user, series_id, user.id) else fail calls.not_found(no_such_career)
  played = saved.career
  series = db.series.get(series_id) else panic("a series stays once anyone has begun it")
  progress = progress_of(db, series_id, series, saved)
  if progress.is_over() {
    fail calls.invalid("This career is over. There are no more offers.")
  }

  if progress.is_waiting() { fail calls.invalid(wording.waiting(progress.next_offer())) }

  scripted = hidden_offer(db, series_id, series.offer_ids[progress.settled])
  proof audit.every_move_is_fair(played, move, scripted)
  played.after(move, scripted.offer, scripted.needs)
}

// The finished careers in the user's class, each with its trainee's id. There are none until the
// user has finished too, since a career shows what the later offers are.
pub fn finished_careers(db: State, user: User, series_id: Str) -> List<(Text, Career)> {
  claim result.is_empty()
    or (db.series.get(series_id) is some(series)
      and saved_career(db, user, series_id, user.id) is some(own)
      and own.career.turns.size >= series.offer_ids.size)

  claim every (id, career) in result {
    db.career_at(series_id, id) == career
      and db.class_at(series_id, id) == db.class_at(series_id, user.id)
  }

  series = db.series.get(series_id) else return []
  own = saved_career(db, user, series_id, user.id) else return []
  progress = progress_of(db, series_id, series, own)
  if not progress.is_over() { return [] }
  db.careers.all().under(series_id).keys().filter_map(key => {
    stored = try db.careers.get(key)
    saved = try stored.read(private_rows.read_as(key.1))
    if saved.class_id != own.class_id { return none }
    theirs = Progress { ..progress, settled: saved.career.turns.size }
    if not theirs.is_over() { return none }
    (copy key.1, copy saved.career)
  })
}

fn hidden_offer(db: State, series_id: Str, id: Str) -> ScriptedOffer {
  stored = db.offers.get((series_id, id)) else panic("a series lists only offers that it has")
  stored.read(private_rows.read_as(stored.owner))?.scripted else never
}
