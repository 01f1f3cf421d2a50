// What a trainee is told once their career is over.
import extra/data_table
import /share/ledger
import /share/story { Story }
import /share/wording { dollars }
import /src/standings { Standing }
import ../art { Art }

pub view Summary(story: Story) {
  live signed = story.career.turns.count(turn => turn.outcome is :signed(_))

  <div class="card stack summary">
    <h2>"Ten years on"</h2>
    <p>
      "You signed {@signed} of {story.offer_count.with_noun("offer", "offers")}, and earned {dollars(story.career.income())}."
    </p>
    if ledger.costliest_turn(story) is some(turn)
        and story.career.turns[turn].contract() is some(contract) {
      <div class="costliest">
        <Art art={story.art_for(story.offers[turn])}/>
        <div>
          <h3>"Your costliest signature"</h3>
          <p>
            "{story.contract_name(turn)} paid {dollars(contract.fee)}, and stood in the way of {dollars(ledger.fees_lost_to(story, turn))} in later offers."
          </p>
        </div>
      </div>
    } else {
      <p>"You didn't lose a single offer to an earlier contract."</p>
    }
  </div>
}

pub view Standings(standings: List<Standing>, class_name: Text?) {
  live columns = [
    data_table.column("name", "Illustrator"),
    data_table.column("income", "Income"),
    data_table.column("percent_held", "Rights held"),
  ]
  live table = data_table.table(
    standings,
    standing => "{standing.row}",
    @columns,
    default_sort: "-income",
    is_paged: false,
  )

  <div class="card stack standings">
    <h2>
      if class_name is some(name) {
        "Everyone in {name} who has finished"
      } else {
        "Everyone who has finished"
      }
    </h2>
    <data_table.Table table={@table} label="Standings" cards={false} style.max-height="20rem">
      view cell(standing, field) {
        match field {
          "name" => if standing.is_you {
            <strong>"{standing.name} (you)"</strong>
          } else {
            "{standing.name}"
          }
          "income" => "{dollars(standing.income)}"
          else => "{standing.percent_held}%"
        }
      }
    </data_table.Table>
  </div>
}
