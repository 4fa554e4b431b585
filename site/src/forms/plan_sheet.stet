// The plan as a spreadsheet, for whoever sets up the switch.
import csv
import ../rules/outlook { Outlook }
import ../words { price_digits }

// There's a row for each route that gets some of the remaining minutes.
pub fn write_plan(outlook: Outlook) -> Text {
  var sheet = csv.Writer.for_people(',')
  sheet.write_row(["Destination", "Prefix", "Supplier", "Minutes", "Share %", "Priced by", "Price"])
  for lane in outlook.lanes {
    for at, minutes in lane.planned {
      if minutes == 0 { continue }
      route = lane.routes[at] else panic("minutes are only planned on a route")
      share = F64(minutes) * 100.0 / F64(lane.traffic.forecast)
      sheet.write_row([
        lane.traffic.name,
        lane.traffic.code,
        outlook.accounts[at].name,
        "{minutes}",
        share.to_fixed(2),
        route.prefix,
        price_digits(route.price),
      ])
    }
  }

  // Excel needs this mark to read the file as UTF-8.
  "\u{feff}{sheet.take_text()}"
}
