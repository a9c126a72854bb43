// The log, newest first, to search or to download.
import browser
import csv
import fields
import icons { Icon }
import extra/data_table { DataTable }
import ./direction { Name }
import ./format
import ./rules/desk { Desk }
import ./state

data Row { line: Int, time: Text, event: Text, message: Int?, station: Text, words: Text }
pub Row is fields.Fields

fn rows_of(desk: Desk) -> List<Row> {
  var rows = List<Row>()
  for line, entry in desk.log {
    rows.push(Row {
      line,
      time: format.day_and_clock(entry.at),
      event: entry.event.label,
      message: entry.number,
      station: if entry.station is some(id) {
        desk.stations.get(id)?.call_sign else ""
      } else {
        ""
      },
      words: quote_at(desk, line)?.joined() else "",
    })
  }

  rows
}

// What a line of the log is about. A cancellation has no `text`.
data Quote { label: Text, text: Text? = none }

// These are the words as they were then, which may have been replaced since.
fn quote_at(desk: Desk, line: Int) -> Quote? {
  entry = try desk.log.get(line)
  message = try desk.message(try entry.number)
  content = try entry.content
  :wording(index) = content else return Quote { label: content.label() }
  Quote { label: content.label(), text: (try message.wordings.get(index)).text }
}

// This is what is searched and downloaded. A cell draws the parts, so that it can set the text
// apart.
fn Quote.joined(self) -> Text {
  if @text is some(text) { "{@label}: {text}" } else { @label }
}

fn download() {
  var out = csv.Writer.for_people(',')
  out.write_row(["Time (UTC)", "Event", "Message", "Station", "Words"])
  for row in rows_of(state.desk) {
    number = if row.message is some(known) { "{known}" } else { "" }
    out.write_row([row.time, row.event, number, row.station, row.words])
  }

  Files.download(File([out.take_text()], "radio-log.csv"))
}

pub view LogTable() {
  live columns = [
    data_table.column("time", "Time (UTC)", cell_class: "time"),
    data_table.column("event", "Event", filter: true, cell_class: "event"),
    data_table.column("message", "Message"),
    data_table.column("station", "Station", filter: true),
    data_table.column("words", "Words", sortable: false, cell_class: "wording"),
  ]
  live table = data_table.table(rows_of(state.desk).reversed(), row => "{row.line}", @columns)

  <DataTable table={@table} label="Log" empty="Nothing has happened yet.">
    view cell(row, field) {
      match field {
        "station" if not row.station.is_empty() => <Name name={row.station}/>
        "words"
          if quote_at(state.desk, row.line) is some(Quote { label, text: some(text) }) => <span>
            "{label}: " <bdi>{text}</bdi>
          </span>
        else => "{@table.cell_text(row, field)}"
      }
    }
    view buttons() {
      <button on.click={download()}><Icon name={icons.download}/>"Download log"</button>
    }
  </DataTable>
}
