// What the server saves, and the rules that it follows. Rows are held in memory, and each change is
// synced to a log on disk before the reply is sent.
import server/members
import server/private_rows { Private }
import server/saved_state
import server/store
import ../share/offers { max_offers, ScriptedOffer }
import ../share/pictures { max_pictures, Picture }
import ./roles { Role }

// A form shows the message that follows each `where`.
pub type UserName = Text
  where not it.is_blank() and it.char_count() <= 100, "Enter a name of up to 100 characters."

pub type Title = Text
  where not it.is_blank() and it.char_count() <= 80, "Enter a title of up to 80 characters."

pub type Blurb = Text where it.char_count() <= 400, "Keep the introduction to 400 characters."

pub data Heading { title: Title, blurb: Blurb }

pub type Status = draft | open | closed

// The part of a series that everyone may see once it's open.
pub data Series {
  mentor_id: Text,
  heading: Heading,
  status: Status = :draft,
  pictures: List<Picture> = [],
  offer_ids: List<Text> = [],  // in the order that trainees meet them
}
  where pictures.size <= max_pictures
    and offer_ids.size <= max_offers
    and (status is :draft or offer_ids.size > 0)

pub data SeriesIndexes { mentor: store.Index<Text> }

pub SeriesIndexes is store.Indexes<Text, Series> {
  fn add_keys(edit self, _id: Text, series: Series) { @mentor.add(series.mentor_id) }
}

pub data SavedOffer { scripted: ScriptedOffer }

pub type State {
  // By user id. Show these to others, and not email addresses.
  pub names: store.Table<Text, UserName> = store.Table(),
  pub series: store.Table<Text, Series, store.InMemory, SeriesIndexes> = store.Table(),  // by id

  // By series id and offer id. Each is owned by its series' mentor.
  pub offers: store.Table<(Text, Text), Private<SavedOffer>> = store.Table(),
}

pub State is store.Tables

pub const database = saved_state.Database<State>.new()

// Users sign in with an email address that they've shown is theirs. Their session is in a cookie.
pub const store_options: saved_state.Options = saved_state.Options {
  members: members.Options {
    token_transport: :cookie,
    names: :confirmed_emails,
    // So that an admin who leaves can be removed by another. Any admin can then demote or disable
    // the rest, so say that in your README.
    top_role: Role.admin.rank(),
  },
}

pub State is saved_state.Stored {
  keeps_members = true
  keeps_jobs = true
  staff_role = Role.mentor.rank()  // The lowest rank for an export that takes `Staff`.

  // This runs after every change, whichever mutation, job or sign-up made it. If a rule is broken,
  // nothing is saved. Each `proved require` shows that no mutation can break its rule.
  fn rules(before: State, after: State, edit tx: saved_state.Tx) {
    // A new table won't compile until it's listed here. Give it a rule, or write `name: _`.
    State { names, series, offers } = after

    only_own_name = names.all_changes(before.names, (member_id, _, _) => member_id == tx.user_id)
    tx.guard_rule(
      "only a mentor can set someone else's name",
      only_own_name or tx.role >= Role.mentor.rank(),
    )

    only_own_series = series.all_old_rows(before.series, row => row.mentor_id == tx.user_id)
      and series.all_new_values(before.series, row => row.mentor_id, id => id == tx.user_id)
    kept_own_series = tx.keeps_rule("only its mentor changes a series", only_own_series)
    proved require kept_own_series

    only_own_offers = offers.all_changes(before.offers, (key, _, _) => {
      before.is_draft_of(key.0, tx.user_id)
        or (not before.series.has(key.0) and after.is_draft_of(key.0, tx.user_id))
    })

    kept_own_offers = tx.keeps_rule("offers only change in their mentor's draft", only_own_offers)
    proved require kept_own_offers
  }
}

fn State.is_draft_of(self, series_id: Str, mentor_id: Str) -> Bool {
  @series.get(series_id) is some(series)
    and series.mentor_id == mentor_id
    and series.status is :draft
}
