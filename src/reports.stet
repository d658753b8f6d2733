// The text that's written about a history.
import ./chain
import ./history { History }
import ./timeline { Period }
import ./times { time_text }

// Lists the periods that have no conversion factor, and then the totals.
pub fn summary(history: History) -> List<Text> {
  periods = history.periods()
  faults = periods.filter_map(each => {
    :faulty(fault) = chain.response(each.period.setup.stages) else return none
    "{each.station} {each.channel} {span(each.period)}: {fault}"
  })

  totals = [
    history.catalog.stations.size.with_noun("station", "stations"),
    history.catalog.model_names.size.with_noun("instrument", "instruments"),
    periods.size.with_noun("period", "periods"),
  ]

  faults + ["{totals.join(", ")}, {faults.size} with no conversion factor"]
}

fn span(period: Period) -> Text {
  end = period.end else return "since {time_text(period.start)}"
  "{time_text(period.start)} to {time_text(end)}"
}
