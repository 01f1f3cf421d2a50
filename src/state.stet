// What the server saves. Rows are held in memory, and each change is synced to a log on disk before
// the reply is sent. rules.stet says which changes are allowed.
part rules, references

import server/members
import server/private_rows { Private }
import server/saved_state
import server/store
import ../share/career { Career }
import ../share/offers { max_offers, ScriptedOffer }
import ../share/pictures { max_pictures, Picture }
import ./audit
import ./roles { Role }

// A form shows the message that follows each `where`.
pub type UserName = Text
  where not it.is_blank() and it.char_count() <= 100, "Enter a name of up to 100 characters."

pub type Title = Text
  where not it.is_blank() and it.char_count() <= 80, "Enter a title of up to 80 characters."

pub type Blurb = Text where it.char_count() <= 400, "Keep the introduction to 400 characters."

pub type Note = Text where it.char_count() <= 2_000, "Keep the note to 2,000 characters."

pub type ClassName = Text
  where not it.is_blank() and it.char_count() <= 60, "Enter a name of up to 60 characters."

pub data Heading { title: Title, blurb: Blurb }

pub type Status = draft | open | closed

pub type Audience = everyone | classes

// The part of a series that its audience may see once it's open.
pub data Series {
  mentor_id: Text,
  heading: Heading,
  status: Status = :draft,
  pictures: List<Picture> = [],
  offer_ids: List<Text> = [],  // in the order that trainees meet them
  audience: Audience = :everyone,
}
  where pictures.size <= max_pictures
    and offer_ids.size <= max_offers
    and (status is :draft or offer_ids.size > 0)

pub data SeriesIndexes { mentor: store.Index<Text> }

pub SeriesIndexes is store.Indexes<Text, Series> {
  fn add_keys(edit self, _id: Text, series: Series) { @mentor.add(series.mentor_id) }
}

pub const max_members = 100

pub data Class { mentor_id: Text, name: ClassName, member_ids: List<Text> = [] }
  where member_ids.size <= max_members

pub fn Class.without(self, member_id: Str) -> Class {
  Class { ..self, member_ids: @member_ids.filter(id => id != member_id) }
}

pub data ClassIndexes { mentor: store.Index<Text> }

pub ClassIndexes is store.Indexes<Text, Class> {
  fn add_keys(edit self, _id: Text, class: Class) { @mentor.add(class.mentor_id) }
}

pub data SavedOffer { scripted: ScriptedOffer }

// A career has no class if its series is for everyone.
pub data SavedCareer { career: Career, last_played: Moment, class_id: Text? = none }

pub type OfferNumber = Int where 1 <= it <= max_offers

// Says that a class has been given a series, and how far it may go. One that was given it earlier
// has a lower `order`.
pub data Release { order: Int, up_to: OfferNumber = 1 }

// What became of a trainee's latest mail about a release, of those that the relay has taken or that
// were lost.
pub data LastDelivery { mail_id: Text, is_lost: Bool }

pub LastDelivery is store.Row { mail_id as "notice_id" }

pub type State {
  // By user id. Show these to others, and not email addresses.
  pub names: store.Table<Text, UserName> = store.Table(),
  pub series: store.Table<Text, Series, store.InMemory, SeriesIndexes> = store.Table(),  // by id

  // By series id and offer id. Each is owned by its series' mentor.
  pub offers: store.Table<(Text, Text), Private<SavedOffer>> = store.Table(),

  // By series id and trainee id. Each is owned by its trainee, since it would show the later offers
  // to anyone who is behind them.
  pub careers: store.Table<(Text, Text), Private<SavedCareer>> = store.Table(),

  // What a mentor has written to a trainee, with the same key and owner as their career.
  pub notes: store.Table<(Text, Text), Private<Note>> = store.Table(),

  pub classes: store.Table<Text, Class, store.InMemory, ClassIndexes> = store.Table(),  // by id
  pub releases: store.Table<(Text, Text), Release> = store.Table(),  // by series id and class id

  // With the same key as the career that the mail was about.
  pub last_deliveries: store.Table<(Text, Text), LastDelivery> = store.Table(),
}

pub State is store.Tables { last_deliveries as "last_mails" }

pub const database = saved_state.Database<State>.new()

// Users sign in with an email address that they've shown is theirs. Their session is in a cookie.
pub const store_options: saved_state.Options = saved_state.Options {
  members: members.Options {
    token_transport: :cookie,
    names: :confirmed_emails,
    // So that an admin who leaves can be removed by another. Any admin can then demote or disable
    // the rest.
    top_role: Role.admin.rank(),
  },
}
