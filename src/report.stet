// Lays out the changes for a supervisor.
import unicode { Align }
import ./baseline { Baseline }
import ./changes { Change, Move, Periods, Place }
import ./codes { Range }
import ./night
import ./parcels { Service }
import ./plan { Plan }
import ./replay { Replay }
import ./steps { Span }

// One period of one range, for a group of services whose parcels change in the same way.
data Row {
  range: Range,
  services: [Service],
  period: Span<Move>,
  starts_range: Bool,
  starts_group: Bool,
}

// A column of the ranges, with whatever it needs to fill its cells.
type Column =
  | codes
  | count
  | services
  | arriving
  | old_answer(read Baseline)
  | new_answer(read Plan)
  | parcels(read Replay)

table Column.heading(self) -> Str {
  :codes                     => "Codes"
  :count                     => "Count"
  :services                  => "Services"
  :arriving                  => "Arriving"
  :old_answer(:old_routine)  => "Old routine"
  :old_answer(:old_table(_)) => "Old table"
  :new_answer(_)             => "New table"
  :parcels(_)                => "Parcels"
}

table Column.alignment(self) -> Align {
  :count or :parcels(_) => :right
  :codes or :services or :arriving or :old_answer(_) or :new_answer(_) => :left
}

// Only a range's first row has its codes, and only a group's first row has its services.
fn Column.cell(self, row: Row) -> Text {
  match self {
    :codes => if row.starts_range { "{row.range}" } else { "" }
    :count => if row.starts_range { row.range.size().with_commas() } else { "" }
    :services => if row.starts_group { names_of(row.services) } else { "" }
    :arriving => "{night.text(row.period.first)}-{night.text(row.period.last)}"
    :old_answer(baseline) => "{baseline.listed_as(row.period.value.from)}"
    :new_answer(tonight) => "{tonight.destination(row.period.value.to)}"
    :parcels(counts) => parcels_in(row, counts).with_commas()
  }
}

// Names services as a table would.
fn names_of(services: [Service]) -> Text {
  if services.size == Service.all.size { "all" } else { services.map(s => s.name).join(",") }
}

fn parcels_in(row: Row, counts: Replay) -> Int {
  row.services.sum(service => {
    counts.count_at(Place { code: row.range.first, service, arrival: row.period.first })
  })
}

fn range_of(change: Change) -> Range { Range { first: change.first, last: change.last } }

fn rows_for(change: Change, columns: [Column]) -> List<List<Text>> {
  var groups = List<Periods>()
  for service in Service.all { groups.push_unique(change.value.of(service)) }

  range = range_of(change)
  var rows = List<List<Text>>()
  for periods in groups {
    services = Service.all.filter(service => change.value.of(service) == periods)
    for index, period in periods {
      row = Row { range, services, period, starts_range: rows.is_empty(), starts_group: index == 0 }
      rows.push(columns.map(column => column.cell(row)))
    }
  }

  rows
}

fn ranges_text(found: [Change], columns: [Column]) -> Text {
  var rows: List<List<Text>> = [columns.map(column => column.heading())]
  for change in found {
    rows.push([])
    rows.append(rows_for(change, columns))
  }

  unicode.format_table(rows, columns.map(column => column.alignment()))
}

fn summary_text(found: [Change], baseline: Baseline) -> Text {
  effect = match baseline {
    :old_routine => "go down a different chute"
    :old_table(_) => "get a different chute or flight"
  }

  changed = found.sum(change => range_of(change).size())
  share = "{changed.with_commas()} of {codes.count.with_commas()} codes"
  "{share} would {effect}, in {found.size.with_noun("range")}.\n"
}

fn counts_text(counts: Replay) -> Text {
  totals = """
    Parcels read: {counts.parcels.with_commas()}
    Changed, in the ranges: {counts.changed_in_ranges.with_commas()}
    Changed, with a malformed code: {counts.changed_malformed.with_commas()}

    """
  if counts.parcels == 0 { return totals }

  var rows: List<List<Text>> = [["Chute", "Before", "After"]]
  for entry in counts.loads() {
    rows.push(["{entry.key}", entry.value.before.with_commas(), entry.value.after.with_commas()])
  }

  "{totals}\n{unicode.format_table(rows, [:left, :right, :right])}"
}

pub fn text(found: [Change], baseline: Baseline, tonight: Plan, counts: Replay?) -> Text {
  var columns: List<Column> = [
    :codes,
    :count,
    :services,
    :arriving,
    :old_answer(baseline),
    :new_answer(tonight),
  ]
  if counts is some(replayed) { columns.push(:parcels(replayed)) }

  var sections: List<Text> = [summary_text(found, baseline)]
  if not found.is_empty() { sections.push(ranges_text(found, columns)) }
  if counts is some(replayed) { sections.push(counts_text(replayed)) }
  sections.join("\n")
}
