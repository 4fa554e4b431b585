// A month as it's saved in the browser and in backups, including by older versions of the page.
part of month

// `kept` is none in a month that was saved before sent minutes kept their prices.
pub data SavedDestination { traffic: Traffic, planned: Split, kept: List<Batches>? = none }

// `fractions` is none if there aren't any, as in a month from before dial codes were kept.
pub data SavedMonth {
  suppliers: List<Supplier>,
  destinations: List<SavedDestination>,
  fractions: Fractions? = none,
}

pub SavedDestination is Json
pub SavedMonth is Json

spec fn keeps_the_rules(saved: SavedMonth) -> Bool {
  SavedMonth { suppliers, destinations, .. } = saved
  (every at, it in suppliers { is_name_free(suppliers, it.name, at) })
    and destinations.all_distinct(it => it.traffic.code)
    and every it in destinations {
      it.planned.sum() == it.traffic.forecast
        and is_rated(suppliers, it.traffic.code, it.planned)
        and it.traffic.sent.size == suppliers.size
        and if it.kept is some(kept) {
          is_each_priced(kept, it.traffic.sent)
        } else {
          is_rated(suppliers, it.traffic.code, it.traffic.sent)
        }
    }
}

// The month is just what was saved. If no prices were kept, its lists priced its sent minutes.
spec fn is_loaded_from(saved: SavedMonth, month: Month) -> Bool {
  month.suppliers == saved.suppliers
    and (if saved.fractions is some(kept) {
      month.fractions == kept
    } else {
      month.fractions.is_empty()
    })
    and month.destinations.size == saved.destinations.size
    and every at, it in saved.destinations {
      Destination { traffic, planned, kept } = month.destinations[at]
      traffic == it.traffic
        and planned == it.planned
        and if it.kept is none {
          is_priced_afresh(saved.suppliers, traffic, kept)
        } else {
          it.kept == kept
        }
    }
}

// A saved month may have been edited by hand, so it's loaded only if it keeps the rules.
pub Month is StandIn {
  fn stand_in(self) -> SavedMonth {
    // Whatever the page saves, it can load again.
    claim keeps_the_rules(result) and is_loaded_from(result, self)
    claim every it in result.destinations { it.kept is not none }

    destinations = @destinations.map(it => SavedDestination {
      traffic: it.traffic,
      planned: it.planned,
      kept: it.kept,
    })

    SavedMonth {
      suppliers: @suppliers,
      destinations,
      fractions: if @fractions.is_empty() { none } else { @fractions },
    }
  }

  fn from_stand_in(take saved: SavedMonth) -> Month? {
    claim if result is some(month) { is_loaded_from(saved, month) }
    claim (result is not none) == keeps_the_rules(saved)

    if not has_unique_names(saved.suppliers) { return none }
    var month = Month(saved.suppliers)
    month.fractions = saved.fractions else Fractions()
    for destination in saved.destinations {
      traffic = destination.traffic
      if traffic.sent.size != month.suppliers.size { return none }
      if not month.allows(traffic, destination.planned) { return none }
      month.check_code_is_free(traffic.code, none) catch _ { return none }
      kept = destination.kept else (priced_afresh(month.suppliers, traffic) catch _ { return none })
      if not prices_each(kept, traffic.sent) { return none }
      month.destinations.push(Destination { traffic, planned: destination.planned, kept })
    }

    month
  }
}
