// Stands for an earlier release, and saves rows that this one wouldn't.
import server/members
import server/private_rows { Private }
import server/rules
import server/saved_state
import server/store
import /share/career { Career, Turn }
import /share/offers { Contract, max_offers, Needs, Offer, ScriptedOffer }
import /share/pictures { Artwork, max_pictures, Picture }
import /share/rights { License, Period, Scope, Year }
import /src/sample
import /src/state { Heading, SavedOffer, Status, UserName }

// These are as they were before there were classes.
data Series {
  mentor_id: Text,
  heading: Heading,
  status: Status = :draft,
  pictures: List<Picture> = [],
  offer_ids: List<Text> = [],
}
  where pictures.size <= max_pictures
    and offer_ids.size <= max_offers
    and (status is :draft or offer_ids.size > 0)

data SeriesIndexes { mentor: store.Index<Text> }

SeriesIndexes is store.Indexes<Text, Series> {
  fn add_keys(edit self, _id: Text, series: Series) { @mentor.add(series.mentor_id) }
}

data SavedCareer { career: Career, last_played: Moment }

// These are State's tables, without its rules. Each needs a type that it has had in a release, or
// the server won't read it.
type Unchecked {
  names: store.Table<Text, UserName> = store.Table(),
  series: store.Table<Text, Series, store.InMemory, SeriesIndexes> = store.Table(),
  offers: store.Table<(Text, Text), Private<SavedOffer>> = store.Table(),
  careers: store.Table<(Text, Text), Private<SavedCareer>> = store.Table(),
}

Unchecked is store.Tables

Unchecked is saved_state.Stored {
  keeps_members = true
  keeps_jobs = true

  fn rules(_: Unchecked, _: Unchecked, edit _: saved_state.Tx) {}

  // A start only tests the rows if a build with other invariants saved them.
  fn invariants(_: Unchecked, _: Unchecked, edit checks: saved_state.Checks) {
    checks.guard_rule("anything goes", true)
  }
}

const database = saved_state.Database<Unchecked>.new()

pub fn exclusive_books(first: Year, last: Year) -> License {
  scope = Scope { regions: [:europe], uses: [:books], period: Period { first, last } }
  License { picture_id: "fox", scope, is_exclusive: true }
}

pub type Missing = nothing | offer | picture | series

// Saves the open series "old", which has three offers of $1. Ann, whom nobody invited, has signed
// these licenses in it, each for $0.
pub fn save(folder: Path, signed: [License], missing: Missing = :nothing) {
  with saved_state.Store = database.open_in(folder, state.store_options) {
    password = members.hash_password("a-password", database)
    database.change(rules.no_caller(), (saved, tx) => {
      ann = add_account(edit saved, edit tx, "Ann", password)
      add_series(edit saved)
      turns = signed.map(license => Turn {
        turned_down: [],
        outcome: :signed(Contract { license, fee: 0 }),
      })

      row = SavedCareer { career: Career { turns }, last_played: tx.now }
      saved.careers.put(("old", ann), Private(ann, row))
      match missing {
        :nothing => {}
        :offer => saved.offers.remove(("old", "3"))
        :picture => _ = saved.series.update("old", series => series.pictures.clear())
        :series => saved.series.remove("old")
      }
    })

    database.close()
  }
}

// Saves the sample as the open series "old". Ann is on offer 5, Cy has declined all ten, and Zed
// hasn't begun.
pub fn save_sample(folder: Path) {
  with saved_state.Store = database.open_in(folder, state.store_options) {
    password = members.hash_password("a-password", database)
    database.change(rules.no_caller(), (saved, tx) => {
      offer_ids = List.filled_by(sample.script.size, i => "{i + 1}")
      for i, scripted in sample.script {
        saved.offers.put(("old", offer_ids[i]), Private("mia", SavedOffer { scripted }))
      }

      (heading, pictures) = (sample.heading, sample.portfolio)
      saved.series.put("old", Series {
        mentor_id: "mia",
        heading,
        status: :open,
        pictures,
        offer_ids,
      })

      _ = add_account(edit saved, edit tx, "Zed", password)
      for (name, career) in [("Ann", played(3, 1)), ("Cy", played(0, 10))] {
        id = add_account(edit saved, edit tx, name, password)
        saved.careers.put(("old", id), Private(id, SavedCareer { career, last_played: tx.now }))
      }
    })

    database.close()
  }
}

// Saves an account under each of these addresses, spelled just so, with the address as its name.
pub fn save_accounts(folder: Path, addresses: [UserName]) {
  with saved_state.Store = database.open_in(folder, state.store_options) {
    password = members.hash_password("a-password", database)
    database.change(rules.no_caller(), (saved, tx) => {
      for address in addresses {
        _ = add_account(edit saved, edit tx, address, password, address: address)
      }
    })

    database.close()
  }
}

// Accepts the sample's first offers, and declines the next.
fn played(accepted: Size, declined: Size) -> Career {
  turns = List.filled_by(accepted + declined, i => {
    offer = sample.script[i].offer
    contract = Contract { license: offer.license, fee: offer.fee }
    Turn { turned_down: [], outcome: if i < accepted { :signed(contract) } else { :declined } }
  })

  Career { turns }
}

fn add_account(
  edit saved: Unchecked,
  edit tx: saved_state.Tx,
  name: UserName,
  password: members.PasswordHash,
  address: Str? = none,
) -> Text {
  email: Text = address else "{name.lower_ascii()}@example.com"
  id = members.add_account(edit tx, email, password, database).id
  members.confirm_address(edit tx, id, email, members.allowed_by_app(), database)
  saved.names.put(id, name)
  id
}

fn add_series(edit saved: Unchecked) {
  saved.series.put("old", Series {
    mentor_id: "mia",
    heading: Heading { title: "First year", blurb: "" },
    status: :open,
    pictures: [Picture { id: "fox", art: Artwork { title: "Fox" } }],
    offer_ids: ["1", "2", "3"],
  })

  for i, license in [exclusive_books(1, 6), exclusive_books(5, 9), exclusive_books(10, 10)] {
    offer = Offer { client: "Acme", pitch: "", license, fee: 1, patience: 1 }
    scripted = ScriptedOffer { offer, needs: Needs {}, lesson: "" }
    saved.offers.put(("old", "{i + 1}"), Private("mia", SavedOffer { scripted }))
  }
}
