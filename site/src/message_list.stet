// Every message in one table, with how far it has got.
import fields
import extra/data_table { DataTable }
import ./badges { ProgressBadge, UrgencyBadge }
import ./direction { Name, isolated }
import ./panels
import ./rules/desk { Desk }
import ./rules/progress { Progress, Status, progress_of }
import ./rules/urgency { Urgency }
import ./state

data Row {
  number: Int,
  urgency: Urgency,
  text: Text,
  from: Text,
  to: Text,
  status: Status,
  progress: Progress,
}

pub Row is fields.Fields

fn rows_of(desk: Desk) -> List<Row> {
  var rows = List<Row>()
  for i, message in reverse desk.messages {
    progress = progress_of(message, i + 1, desk.stations.size)
    rows.push(Row {
      number: i + 1,
      urgency: message.urgency,
      text: message.wording().text,
      from: message.wording().from,
      to: message.to.map(id => isolated(desk.stations[id].call_sign)).join(", "),
      status: progress.status,
      progress,
    })
  }

  rows
}

pub view MessageList() {
  live urgencies =
    Urgency.all.map(it => data_table.FilterOption { value: it.name, label: it.label })
  live statuses = Status.all.map(it => data_table.FilterOption { value: it.name, label: it.label })
  live columns = [
    data_table.column("number", "Number"),
    data_table.column("urgency", "Urgency", filter: true, options: @urgencies),
    data_table.column("text", "Current wording", cell_class: "wording"),
    data_table.column("from", "From"),
    data_table.column("to", "To"),
    data_table.column("status", "Status", filter: true, options: @statuses),
  ]
  live table = data_table.table(rows_of(state.desk), row => "{row.number}", @columns)

  <DataTable table={@table} label="Messages" empty="No message has been written yet.">
    view cell(row, field) {
      match field {
        "number" => <button
          class="link serial"
          aria-label="Open #{row.number}"
          on.click={panels.show_message(row.number)}
        >
          "#{row.number}"
        </button>
        "urgency" => <UrgencyBadge urgency={row.urgency}/>
        "text" => <div dir="auto">{row.text}</div>
        "from" if not row.from.is_empty() => <Name name={row.from}/>
        "status" => <ProgressBadge progress={row.progress}/>
        else => "{@table.cell_text(row, field)}"
      }
    }
  </DataTable>
}
