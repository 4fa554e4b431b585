// What a month remembers of the switch's dial codes, in its batches and its fractions.
part of month

// Records which dial codes a report's figures came from.
pub fn Month.record_dial_codes(edit self, breakdown: Breakdown) {
  claim only_notes_dial_codes(old self, self)

  var destinations = List<Destination>()
  for it in @destinations {
    var noted = it
    for at, batches in it.kept {
      if breakdown.parts.get(FigureKey { code: it.traffic.code, supplier: at }) is some(parts) {
        noted.kept[at] = with_dial_codes(batches, it.traffic.code, parts)
      }
    }

    destinations.push(noted)
  }

  (@destinations, @fractions) = (destinations, breakdown.fractions)
}

pub fn Month.has_dial_codes(self) -> Bool {
  not @fractions.is_empty()
    or @destinations.any(
      it => it.kept.any(batches => batches.any(batch => batch.parts is not none))
    )
}
