// Lays out the changes for a supervisor.
import unicode
import ./changes { Change, Periods }
import ./codes { Range }
import ./night
import ./parcels { Chute, Service }
import ./plan { Plan }

const headings: List<Text> = ["Codes", "Count", "Services", "Arriving", "Old routine", "New table"]

fn range_of(change: Change) -> Range { Range { first: change.first, last: change.last } }

fn with_flight(chute: Chute, tonight: Plan) -> Text {
  :aircraft(number) = chute else return "{chute}"
  flight = tonight.flights.get(number) else panic("a plan only chooses its own flights")
  "{chute} ({flight.name})"
}

// Names the services whose parcels change in just this way, as a table would name them.
fn services_with(periods: Periods, change: Change) -> Text {
  names = Service.all.filter(service => change.value.of(service) == periods).map(s => s.name)
  if names.size == Service.all.size { "all" } else { names.join(",") }
}

// Only the first row has the codes, and only a group's first row has its services.
fn rows_for(change: Change, tonight: Plan) -> List<List<Text>> {
  var groups = List<Periods>()
  for service in Service.all { groups.push_unique(change.value.of(service)) }

  range = range_of(change)
  var rows = List<List<Text>>()
  for periods in groups {
    for index, period in periods {
      rows.push([
        if rows.is_empty() { "{range}" } else { "" },
        if rows.is_empty() { range.size().with_commas() } else { "" },
        if index == 0 { services_with(periods, change) } else { "" },
        "{night.text(period.first)}-{night.text(period.last)}",
        "{period.value.from}",
        with_flight(period.value.to, tonight),
      ])
    }
  }

  rows
}

pub fn text(found: [Change], tonight: Plan) -> Text {
  changed = found.sum(change => range_of(change).size())
  share = "{changed.with_commas()} of {codes.count.with_commas()} codes"
  summary = "{share} would go down a different chute, in {found.size.with_noun("range")}.\n"
  if found.is_empty() { return summary }

  var rows: List<List<Text>> = [headings]
  for change in found {
    rows.push([])
    rows.append(rows_for(change, tonight))
  }

  "{summary}\n{unicode.format_table(rows, [:left, :right])}"
}
