import fields
import extra/data_table
import ../rules/diary { Line, Seal }
import ../session
import ./stamp { Stamp }

pub data Row { day: Int, weather: Text, signs: Int, applause: Int }
pub Row is fields.Fields

fn newest_first(days: [Line]) -> List<Row> {
  var rows = List<Row>()
  for i, line in reverse days {
    Line { weather, applause, signs_finished, order: _ } = line
    rows.push(Row { day: i + 1, weather: weather.title, signs: signs_finished, applause })
  }

  rows
}

pub view DiaryPage() {
  live days = session.record.days
  live columns = [
    data_table.column("day", "Day", sortable: false),
    data_table.column("weather", "Weather", sortable: false),
    data_table.column("signs", "Signs", sortable: false, numeric: true),
    data_table.column("applause", "Applause", sortable: false, numeric: true),
  ]
  live table = data_table.table(newest_first(@days), row => "{row.day}", @columns)

  <ul aria-label="Seals">
    for seal in Seal.all {
      is_earned = not @days.is_empty() and session.record.best_applause() >= seal.applause
      <li>
        <Stamp seal={seal} is_earned={is_earned}/>
        <small>
          if is_earned { "Earned" } else { {seal.applause.with_commas()} }
        </small>
      </li>
    }
  </ul>
  <data_table.Table
    table={@table}
    label="Days"
    cards={false}
    empty="Your first evening will be written here."
  >
    view cell(row, field) {
      if field == "applause" {
        {row.applause.with_commas()}
      } else {
        {@table.cell_text(row, field)}
      }
    }
  </data_table.Table>
  if @table.page_count > 1 { <data_table.Footer table={@table}/> }
}
