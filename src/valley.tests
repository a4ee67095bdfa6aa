// A river authority with realistic data, for looking at the screens:
//     stet eval src/main.stet <<< 'tab = valley().officer.open_tab("/"); tab.screenshot("register")'
import server/scenarios { TestClient }
import ../share/units { Volume, Year }
import ./helpers { ask_for, excuse_year, find_use, invited, report_years, signed_in }
import ./register { Terms }

// The holder has three permits, and `orchard` is the id of the one that's lapsing.
pub data Valley { officer: TestClient, holder: TestClient, orchard: Text }

fn enter(
  holder: (TestClient, Text),
  number: Str,
  place: Str,
  source: Str,
  volume: Volume,
  first_year: Year,
  used: [Volume],
) -> Text {
  terms = Terms { number, holder_id: holder.1, place, source, volume, first_year }
  id = signed_in("admin").send(Server.register.add(terms))
  report_years(holder.0, id, first_year, used)
  id
}

pub fn valley() -> Valley {
  (officer, _) = invited("imogen", :officer, "Imogen Clarke")
  marisol = invited("marisol", full_name: "Marisol Vega")
  dale = invited("dale", full_name: "Dale Hollis")
  priya = invited("priya", full_name: "Priya Raman")
  orchard = enter(marisol, "TR-1042", "Vega Orchards", "Tamarack River", 1200, 2015, [
    1150, 1200, 1180, 1090, 1010, 940, 310, 720, 655.5, 280, 610, 590, 85,
  ])
  excuse_year(officer, orchard, 2021)
  excuse_year(officer, orchard, 2024, :conservation)
  find_use(officer, orchard, 2026, 560, note: "The meter at the headgate read 560 in December.")
  find_use(officer, orchard, 2016, 1210, note: "From the district's pumping records.")
  _ = enter(marisol, "EC-0311", "North Pasture", "Elk Creek", 240, 2019, [
    200, 210, 90, 240, 180, 175, 190,
  ])
  _ = enter(marisol, "EC-0388", "Packing Shed", "Elk Creek", 36.5, 2022, [30, 31, 36.5, 29, 33])
  _ = enter(dale, "TR-0077", "Hollis Cattle Company", "Tamarack River", 4800, 2020, [
    4100, 2000, 3100, 2950, 2700,
  ])
  _ = enter(dale, "SF-0120", "Dry Lake Hay Fields", "South Fork", 950, 2021, [
    400, 950, 1010, 900, 870, 880,
  ])
  ask_for(marisol.0, orchard, 2026, note: "Converted the east block to drip under plan CP-26-14.")
  _ = enter(priya, "TR-0009", "Town of Alder Bend", "Tamarack River", 12_500, 2021, [
    9800, 11_250, 11_400, 11_900, 12_100, 12_050,
  ])
  Valley { officer, holder: marisol.0, orchard }
}
