// Both lists side by side, for the case's officer.
import extra/data_table
import /src/choice { Mark }
import /src/tally { Line, Standing }

const columns = [
  data_table.column("name", "Candidate", sortable: false, cell_class: "wrap"),
  data_table.column("seat", "Offered", sortable: false),
  data_table.column("first", "Complainant", numeric: true, has_data: false),
  data_table.column("second", "Holder", numeric: true, has_data: false),
  data_table.column("combined", "Combined", sortable: false),
  data_table.column("standing", "Standing", sortable: false, cell_class: "card-top"),
]

pub view TallyTable(lines: List<Line>) {
  live table = data_table.table(lines, line => "{line.seat}", columns)

  <article class="stack tally">
    <hgroup>
      <h2>"The two lists"</h2>
      <p>"Only you can see these. Don't share them with either side."</p>
    </hgroup>
    <data_table.Table table={@table} label="The two lists">
      view cell(line, field) {
        match field {
          "name" => <div class="person">
            <strong>{line.name}</strong><small>{line.reason}</small>
          </div>
          "seat" => <span class="muted">{["1st", "2nd", "3rd", "4th", "5th"][line.seat]}</span>
          "first" => <MarkCell mark={line.complainant}/>
          "second" => <MarkCell mark={line.holder}/>
          "combined" => if line.combined is some(rank) { <strong>"{rank}"</strong> } else { "–" }
          else => <StandingBadge standing={line.standing}/>
        }
      }
    </data_table.Table>
  </article>
}

view MarkCell(mark: Mark) {
  match mark {
    :ranked(rank) => "{rank}"
    :struck => <span class="danger">"struck"</span>
    :no_preference => <span class="muted">"no list"</span>
  }
}

view StandingBadge(standing: Standing) {
  match standing {
    :appointed => <span class="badge success">"Appointed"</span>
    :named => <span class="badge primary">"Named"</span>
    :in_reserve => <span class="badge">"In reserve"</span>
    :struck => <span class="badge danger">"Struck out"</span>
    :conflict => <span class="badge warning">"Conflict"</span>
    :withdrew => <span class="badge warning">"Withdrew"</span>
  }
}
