// Every segment's figures for one add-on, side by side.
import fields
import extra/data_table
import ../../share/prices { Verdict, group_size }
import ../../share/study_terms { Currency }
import ../../src/results { Tally }
import ./figures { money, money_range }

// The cells are drawn from the tally at this position.
data Row { position: Size, segment: Text }

Row is fields.Fields

// There's no trial price until someone has answered.
pub view Comparison(tallies: List<Tally>, cents: Int?, currency: Currency) {
  live rows =
    List.filled_by(tallies.size, i => Row { position: i, segment: tallies[i].scope.label() })
  live columns = columns_of_comparison()
  live table = data_table.table(@rows, row => "{row.position}", @columns)

  <div class="stack comparison">
    <hgroup>
      <h2>"Compare segments"</h2>
      if cents is some(trial) {
        <p>"How many find {money(trial, currency)} too cheap, acceptable and too expensive."</p>
      }
    </hgroup>
    <data_table.Table table={@table} label="Compare segments">
      view cell(row, field) {
        if tallies.get(row.position) is some(tally) {
          <Figure tally={tally} field={field} cents={cents} currency={currency}/>
        }
      }
    </data_table.Table>
  </div>
}

view Figure(tally: Tally, field: Text, cents: Int?, currency: Currency) {
  if field == "segment" {
    <b>{tally.scope.label()}</b>
  } else if field == "answered" {
    "{tally.panel.size}"
  } else if tally.fairest is some(fairest) and cents is some(trial) {
    if Verdict.from_name(field) is some(verdict) {
      <b class="verdict-{verdict.name}">"{group_size(tally.panel, trial, verdict)}"</b>
    } else if field == "suggested" {
      {money(fairest.suggestion(), currency)}
    } else {
      for i, range in fairest.ranges key i {
        if i > 0 { " or " }
        <span class="range">{money_range(range, currency)}</span>
      }
    }
  } else if field == "fairest" {
    <span class="muted">"No prices"</span>
  }
}

fn columns_of_comparison() -> List<data_table.Column> {
  [
    data_table.column("segment", "Segment", sortable: false, cell_class: "wrap"),
    data_table.column("answered", "Answered", numeric: true, has_data: false),
    data_table.column("fairest", "Fairest", cell_class: "wrap", has_data: false),
    data_table.column("suggested", "Suggested", numeric: true, has_data: false),
  ] + Verdict.all.map(it => data_table.column(it.name, it.label, numeric: true, has_data: false))
}
