// How the finished careers in a series compare.
import fields
import server/backend { User }
import ../share/ledger
import ./access
import ./account
import ./state { State }

pub data Standing { row: Int, name: Text, income: Int, percent_held: Int, is_you: Bool }

pub Standing is fields.Fields

export query list(user: User, db: State, series_id: Text) -> List<Standing> {
  series = access.listed_series(db, user, series_id)
  var standings = List<Standing>()
  for row, (trainee_id, career) in access.finished_careers(db, user, series_id) {
    standings.push(Standing {
      row,
      name: account.name_of(db, trainee_id),
      income: career.income(),
      percent_held: ledger.percent_held(career, series.pictures),
      is_you: trainee_id == user.id,
    })
  }

  standings
}
