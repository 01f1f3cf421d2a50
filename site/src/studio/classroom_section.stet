// How a series' trainees are doing, by trainee and by offer.
import locale
import extra/data_table
import /share/ledger { Verdict }
import /share/wording { dollars }
import /src/classroom { Trainee }
import /src/giving { GivenClass }
import /src/studio { Script }
import ../marks { Marks }
import ./pace_section { Pace }

// Shows every class's trainees, unless `class_id` is that of one in `given`.
pub view Classroom(
  script: Script,
  trainees: List<Trainee>,
  given: [GivenClass],
  edit class_id: Text,
) {
  live chosen = given.first_where(class => class.id == @class_id)
  live shown = trainees.filter(trainee => @chosen is none or trainee.class_id == @class_id)

  if not given.is_empty() {
    <label class="class-choice">
      "Class"
      <select value={@chosen?.id else ""} on.change={@class_id = value}>
        <option value="">"All classes"</option>
        for class in given { <option value={class.id}>{class.name}</option> }
      </select>
    </label>
    if @chosen is some(class) {
      <Pace key={class.id} script={script} given={class} trainees={trainees}/>
    } else {
      <p class="muted">"Choose a class to release offers to it."</p>
    }
  }
  <Results script={script} trainees={@shown} class_id={@chosen?.id else ""}/>
}

// `class_id` is "" for all classes.
view Results(script: Script, trainees: List<Trainee>, class_id: Str) {
  if trainees.is_empty() {
    <p class="empty">
      "Nobody has begun this series{if class_id == "" { "" } else { " in this class" }} yet. While it's open, trainees find it under Careers."
    </p>
    return
  }

  <Roster script={script} trainees={trainees} class_id={class_id}/>
  <section>
    <h2>"How each offer went"</h2>
    <div class="legend muted">
      for verdict in Verdict.all {
        <span class="verdict-{verdict.name}">{verdict.label}</span>
      }
    </div>
    <div class="tallies">
      for turn, entry in script.entries {
        <span>"{turn + 1}. {entry.scripted.offer.client}"</span>
        <Tally
          verdicts={trainees.filter_map(trainee => trainee.verdicts.get(turn))}
          total={trainees.size}
        />
      }
    </div>
  </section>
}

view Roster(script: Script, trainees: List<Trainee>, class_id: Str) {
  live columns = [
    data_table.column("name", "Trainee", width: 220, also_shows: ["email"]),
    data_table.column("progress", "Offers", has_data: false),
    data_table.column("income", "Income"),
    data_table.column("percent_held", "Rights held"),
    data_table.column("blocked_fees", "Fees blocked"),
    data_table.column("last_played", "Last played"),
  ]
  live table = data_table.table(trainees, trainee => trainee.id, @columns, default_sort: "-income")

  <data_table.DataTable table={@table} label="Trainees">
    view cell(trainee, field) {
      match field {
        "name" => <div class="who">
          <a class="row-link" href="/studio/{script.id}/trainees/{trainee.id}?class_id={class_id}">
            {trainee.name}
          </a>
          <small class="email muted">{trainee.email}</small>
        </div>
        "progress" => <Marks verdicts={trainee.verdicts} offer_count={script.entries.size}/>
        "income" => "{dollars(trainee.income)}"
        "percent_held" => "{trainee.percent_held}%"
        "blocked_fees" => "{dollars(trainee.blocked_fees)}"
        else => "{locale.date_time(trainee.last_played)}"
      }
    }
  </data_table.DataTable>
}

// What's left of the bar stands for those who haven't settled this offer yet.
view Tally(verdicts: [Verdict], total: Int) {
  <div class="tally">
    for verdict in Verdict.all if verdicts.has(verdict) {
      count = verdicts.count(it => it == verdict)
      <span
        class="verdict-{verdict.name}"
        style.width="{100.0 * F64(count) / F64(total)}%"
        data-tip={verdict.label}
      >
        <span class="sr-only">"{verdict.label}: "</span>"{count}"
      </span>
    }
  </div>
}
