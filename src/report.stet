// Lays out the changes for a supervisor.
import unicode
import ./baseline { Baseline }
import ./changes { Change, Periods, Place }
import ./codes { Range }
import ./night
import ./parcels { Service }
import ./plan { Plan }
import ./replay { Replay }

fn range_of(change: Change) -> Range { Range { first: change.first, last: change.last } }

// Names services as a table would.
fn names_of(services: [Service]) -> Text {
  if services.size == Service.all.size { "all" } else { services.map(s => s.name).join(",") }
}

// Services whose parcels change in the same way are a group. Only the first row has the codes, and
// only a group's first row has its services.
fn rows_for(
  change: Change,
  baseline: Baseline,
  tonight: Plan,
  counts: Replay?,
) -> List<List<Text>> {
  var groups = List<Periods>()
  for service in Service.all { groups.push_unique(change.value.of(service)) }

  range = range_of(change)
  var rows = List<List<Text>>()
  for periods in groups {
    services = Service.all.filter(service => change.value.of(service) == periods)
    for index, period in periods {
      var row: List<Text> = [
        if rows.is_empty() { "{range}" } else { "" },
        if rows.is_empty() { range.size().with_commas() } else { "" },
        if index == 0 { names_of(services) } else { "" },
        "{night.text(period.first)}-{night.text(period.last)}",
        "{baseline.listed_as(period.value.from)}",
        "{tonight.destination(period.value.to)}",
      ]
      if counts is some(replayed) {
        places =
          services.map(service => Place { code: change.first, service, arrival: period.first })
        row.push(places.sum(place => replayed.count_at(place)).with_commas())
      }

      rows.push(row)
    }
  }

  rows
}

fn ranges_text(found: [Change], baseline: Baseline, tonight: Plan, counts: Replay?) -> Text {
  (effect, old_heading) = match baseline {
    :old_routine => ("go down a different chute", "Old routine")
    :old_table(_) => ("get a different chute or flight", "Old table")
  }

  changed = found.sum(change => range_of(change).size())
  share = "{changed.with_commas()} of {codes.count.with_commas()} codes"
  summary = "{share} would {effect}, in {found.size.with_noun("range")}.\n"
  if found.is_empty() { return summary }

  var rows: List<List<Text>> = [
    ["Codes", "Count", "Services", "Arriving", old_heading, "New table"],
  ]
  if counts is not none { rows[0].push("Parcels") }
  for change in found {
    rows.push([])
    rows.append(rows_for(change, baseline, tonight, counts))
  }

  "{summary}\n{unicode.format_table(rows, [:left, :right, :left, :left, :left, :left, :right])}"
}

fn counts_text(counts: Replay) -> Text {
  totals = """
    Parcels read: {counts.parcels.with_commas()}
    Changed, in the ranges: {counts.changed_in_ranges.with_commas()}
    Changed, with a malformed code: {counts.changed_malformed.with_commas()}

    """
  if counts.parcels == 0 { return totals }

  var rows: List<List<Text>> = [["Chute", "Before", "After"]]
  for entry in counts.loads() {
    rows.push(["{entry.key}", entry.value.before.with_commas(), entry.value.after.with_commas()])
  }

  "{totals}\n{unicode.format_table(rows, [:left, :right, :right])}"
}

pub fn text(found: [Change], baseline: Baseline, tonight: Plan, counts: Replay?) -> Text {
  var report = ranges_text(found, baseline, tonight, counts)
  if counts is some(replayed) { report.add("\n{counts_text(replayed)}") }
  report
}
