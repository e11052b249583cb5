// Lays out the changes for a supervisor.
import unicode
import ./baseline { Baseline }
import ./changes { Change, Periods }
import ./codes { Range }
import ./night
import ./parcels { Chute, Service }
import ./plan { Plan }

fn range_of(change: Change) -> Range { Range { first: change.first, last: change.last } }

// The old routine knows no flights' names.
fn old_answer(chute: Chute, before: Baseline) -> Text {
  match before {
    :old_routine => "{chute}"
    :old_table(last_night) => "{last_night.destination(chute)}"
  }
}

// Names the services whose parcels change in just this way, as a table would name them.
fn services_with(periods: Periods, change: Change) -> Text {
  names = Service.all.filter(service => change.value.of(service) == periods).map(s => s.name)
  if names.size == Service.all.size { "all" } else { names.join(",") }
}

// Only the first row has the codes, and only a group's first row has its services.
fn rows_for(change: Change, before: Baseline, tonight: Plan) -> List<List<Text>> {
  var groups = List<Periods>()
  for service in Service.all { groups.push_unique(change.value.of(service)) }

  range = range_of(change)
  var rows = List<List<Text>>()
  for periods in groups {
    for index, period in periods {
      rows.push([
        if rows.is_empty() { "{range}" } else { "" },
        if rows.is_empty() { range.size().with_commas() } else { "" },
        if index == 0 { services_with(periods, change) } else { "" },
        "{night.text(period.first)}-{night.text(period.last)}",
        old_answer(period.value.from, before),
        "{tonight.destination(period.value.to)}",
      ])
    }
  }

  rows
}

pub fn text(found: [Change], before: Baseline, tonight: Plan) -> Text {
  (effect, old_heading) = match before {
    :old_routine => ("go down a different chute", "Old routine")
    :old_table(_) => ("get a different chute or flight", "Old table")
  }

  changed = found.sum(change => range_of(change).size())
  share = "{changed.with_commas()} of {codes.count.with_commas()} codes"
  summary = "{share} would {effect}, in {found.size.with_noun("range")}.\n"
  if found.is_empty() { return summary }

  var rows: List<List<Text>> = [
    ["Codes", "Count", "Services", "Arriving", old_heading, "New table"],
  ]
  for change in found {
    rows.push([])
    rows.append(rows_for(change, before, tonight))
  }

  "{summary}\n{unicode.format_table(rows, [:left, :right])}"
}
