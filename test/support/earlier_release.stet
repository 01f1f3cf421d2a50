// Stands for an earlier release, and saves rows that this one wouldn't.
import server/members
import server/private_rows { Private }
import server/rules
import server/saved_state
import server/store
import /share/career { Career, Turn }
import /share/offers { Contract, Needs, Offer, ScriptedOffer }
import /share/pictures { Artwork, Picture }
import /share/rights { License, Period, Scope, Year }
import /src/state { Heading, SavedCareer, SavedOffer, Series, SeriesIndexes, UserName }

// These are State's tables, without its rules. Each needs the same type, or the server won't read
// it.
type Unchecked {
  names: store.Table<Text, UserName> = store.Table(),
  series: store.Table<Text, Series, store.InMemory, SeriesIndexes> = store.Table(),
  offers: store.Table<(Text, Text), Private<SavedOffer>> = store.Table(),
  careers: store.Table<(Text, Text), Private<SavedCareer>> = store.Table(),
}

Unchecked is store.Tables

Unchecked is saved_state.Stored {
  keeps_members = true
  keeps_jobs = true

  fn rules(_: Unchecked, _: Unchecked, edit _: saved_state.Tx) {}

  // A start only tests the rows if a build with other invariants saved them.
  fn invariants(_: Unchecked, _: Unchecked, edit checks: saved_state.Checks) {
    checks.guard_rule("anything goes", true)
  }
}

const database = saved_state.Database<Unchecked>.new()

pub fn exclusive_books(first: Year, last: Year) -> License {
  scope = Scope { regions: [:europe], uses: [:books], period: Period { first, last } }
  License { picture_id: "fox", scope, is_exclusive: true }
}

pub type Missing = nothing | offer | picture | series

// Saves the open series "old", which has three offers of $1. Ann, whom nobody invited, has signed
// these licenses in it, each for $0.
pub fn save(folder: Path, signed: [License], missing: Missing = :nothing) {
  with saved_state.Store = database.open_in(folder, state.store_options) {
    password = members.hash_password("a-password", database)
    database.change(rules.no_caller(), (saved, tx) => {
      ann = members.add_account(edit tx, "ann@example.com", password, database).id
      members.confirm_address(edit tx, ann, "ann@example.com", members.allowed_by_app(), database)
      saved.names.put(ann, "Ann")
      add_series(edit saved)
      turns = signed.map(license => Turn {
        turned_down: [],
        outcome: :signed(Contract { license, fee: 0 }),
      })

      row = SavedCareer { career: Career { turns }, last_played: tx.now }
      saved.careers.put(("old", ann), Private(ann, row))
      match missing {
        :nothing => {}
        :offer => saved.offers.remove(("old", "3"))
        :picture => _ = saved.series.update("old", series => series.pictures.clear())
        :series => saved.series.remove("old")
      }
    })

    database.close()
  }
}

fn add_series(edit saved: Unchecked) {
  saved.series.put("old", Series {
    mentor_id: "mia",
    heading: Heading { title: "First year", blurb: "" },
    status: :open,
    pictures: [Picture { id: "fox", art: Artwork { title: "Fox" } }],
    offer_ids: ["1", "2", "3"],
  })

  for i, license in [exclusive_books(1, 6), exclusive_books(5, 9), exclusive_books(10, 10)] {
    offer = Offer { client: "Acme", pitch: "", license, fee: 1, patience: 1 }
    scripted = ScriptedOffer { offer, needs: Needs {}, lesson: "" }
    saved.offers.put(("old", "{i + 1}"), Private("mia", SavedOffer { scripted }))
  }
}
