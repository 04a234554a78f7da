// Every answer for one add-on, with each tester's verdict on the trial price.
import browser
import csv
import fields
import icons { Icon }
import extra/data_table { DataTable, FilterOption }
import ../../share/prices { Amount, Opinion, Prices, Verdict }
import ../../share/segment_terms { label_of }
import ../../share/study_terms { Currency }
import ../../src/results { Answer }
import ./figures { money, tester_label }

data Row {
  position: Int,
  tester: Text,
  prices: Prices,
  shown: ShownPrices,
  verdict: Verdict,
  segment: Text,
}

Row is fields.Fields

// The table's search reads a row's fields, and not what its cells draw.
data ShownPrices { suspicious: Text, bargain: Text, expensive: Text, out_of_question: Text }

fn shown_in(currency: Currency, prices: Prices) -> ShownPrices {
  ShownPrices {
    suspicious: money(prices.suspicious.units, currency),
    bargain: money(prices.bargain.units, currency),
    expensive: money(prices.expensive.units, currency),
    out_of_question: money(prices.out_of_question.units, currency),
  }
}

pub view AnswerTable(
  name: Text,
  answers: List<Answer>,
  has_segments: Bool,
  cents: Int,
  currency: Currency,
) {
  // This is apart from `rows`, so that moving the trial price doesn't write every price again.
  live shown = answers.map(answer => shown_in(currency, answer.prices))
  live rows = List.filled_by(answers.size, i => Row {
    position: i,
    tester: tester_label(answers[i], i),
    prices: answers[i].prices,
    shown: @shown[i],
    verdict: answers[i].prices.verdict(cents),
    segment: label_of(answers[i].segment),
  })

  live columns = columns_at(money(cents, currency), has_segments)
  live table = data_table.table(@rows, row => "{row.position}", @columns)

  <h2>"Every answer"</h2>
  <DataTable table={@table} label="Every answer">
    view cell(row, field) {
      if Opinion.from_name(field.strip_prefix("prices.") else "") is some(opinion) {
        {money(row.prices.cents_for(opinion), currency)}
      } else if field == "verdict" {
        <span class="badge toned verdict-{row.verdict.name}">{row.verdict.label}</span>
      } else if field == "segment" {
        {row.segment}
      } else {
        {row.tester}
      }
    }
    view buttons() {
      <button
        on.click={Files.download(File([spreadsheet(@rows, currency, has_segments)], "{name}.csv"))}
      >
        <Icon name={icons.download}/>"Download CSV"
      </button>
    }
  </DataTable>
}

fn columns_at(trial: Str, has_segments: Bool) -> List<data_table.Column> {
  verdicts = Verdict.all.map(it => FilterOption { value: it.name, label: it.label })
  var columns = Opinion.all.map(it => data_table.column("prices.{it.name}", it.label, also_shows: [
    "shown.{it.name}",
  ]))
  columns.insert(0, data_table.column("tester", "Tester"))
  columns.push(data_table.column("verdict", "At {trial}", options: verdicts))
  if has_segments { columns.push(data_table.column("segment", "Segment")) }
  columns
}

// Excel needs this at the start of a file to read it as UTF-8.
const byte_order_mark = "\u{feff}"

fn spreadsheet(rows: [Row], currency: Currency, has_segments: Bool) -> Text {
  // A spreadsheet would take a segment such as "3-4" for a date.
  var sheet = csv.Writer.for_people(',', [:words, :general, :general, :general, :general, :words])
  sheet.write_cell("Tester")
  for opinion in Opinion.all { sheet.write_cell("{opinion.label} ({currency.code})") }
  if has_segments { sheet.write_cell("Segment") }
  sheet.end_row()
  for row in rows {
    sheet.write_cell(row.tester)
    for opinion in Opinion.all {
      sheet.write_cell(Amount.units(row.prices.cents_for(opinion)).text())
    }

    if has_segments { sheet.write_cell(row.segment) }
    sheet.end_row()
  }

  "{byte_order_mark}{sheet.take_text()}"
}
