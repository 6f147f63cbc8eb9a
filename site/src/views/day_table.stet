// Every day of the record, beside what each gauge said.
import fields
import time { Date, DayNumber }
import extra/data_table { DataTable, FilterOption, column }
import ../report { Line }
import ../rules/amounts { Tenths }
import ../rules/values { Origin }
import ../words
import ./correction_dialog { CorrectionDialog }

type Millimeters = Decimal(1)

data DayRow {
  date: Date,
  rain: Millimeters?,
  is_trace: Bool,
  origin: Origin,
  explanation: Text,
  written: Millimeters?,
  automatic: Millimeters?,
  is_short: Bool,
  status: Text,
}

DayRow is fields.Fields { writes_null = true }

fn row_for(line: Line) -> DayRow {
  DayRow {
    date: Date.from_day_number(line.day.date),
    rain: in_millimeters(line.value.amount),
    is_trace: line.value.is_trace,
    origin: line.value.origin,
    explanation: line.explanation,
    written: in_millimeters(line.day.written),
    automatic: in_millimeters(line.day.logged()),
    is_short: line.day.is_short(),
    status: if line.is_open() {
      "Open"
    } else if line.items.is_empty() {
      "None"
    } else {
      "Settled"
    },
  }
}

fn in_millimeters(amount: Tenths?) -> Millimeters? { Millimeters.units(try amount) }

pub view DayTable(lines: [Line]) {
  var correcting: DayNumber? = none

  live columns = [
    column("date", "Date"),
    column("rain", "Rain, mm"),
    column("origin", "Origin", options: Origin.all.map(it => FilterOption {
      value: it.name,
      label: it.label,
    })),
    column("explanation", "Where it came from", sortable: false),
    column("written", "Hand-read"),
    column("automatic", "Automatic"),
    column("status", "Episode", filter: true),
    data_table.actions_column("Correction", width: 96),
  ]
  live table =
    data_table.table(lines.map(row_for), row => "{row.date}", @columns, default_sort: "date")

  <section class="sheet day-table">
    <h2>"Day by day"</h2>
    <DataTable table={@table} label="Days">
      view cell(row, field) {
        match field {
          "date" => "{words.long_date(row.date.day_number())}"
          "rain" => <strong>
            if row.is_trace {
              "trace"
            } else {
              <Depth amount={row.rain} is_floor={row.origin is :at_least}/>
            }
          </strong>
          "origin" => <span class="keyed" data-tone={row.origin.name}>{row.origin.label}</span>
          "written" => <Depth amount={row.written}/>
          "automatic" => <Depth amount={row.automatic} is_floor={row.is_short}/>
          "status" => if row.status != "None" {
            <span class="badge" class.warning={row.status == "Open"}>{row.status}</span>
          }
          "actions" => <button
            class="small"
            aria-label="Correct {words.long_date(row.date.day_number())}"
            on.click={@correcting = row.date.day_number()}
          >
            "Correct"
          </button>
          else => "{row.explanation}"
        }
      }
    </DataTable>
  </section>
  if @correcting is some(date) and lines.first_where(it => it.day.date == date) is some(line) {
    <CorrectionDialog day={line.day} on.close={@correcting = none}/>
  }
}

view Depth(amount: Millimeters?, is_floor: Bool = false) {
  if amount is some(depth) {
    "{words.floor_sign(is_floor)}{depth}"
  } else {
    <i class="muted">"missing"</i>
  }
}
