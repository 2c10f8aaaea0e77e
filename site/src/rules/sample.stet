// The rules that a new desk starts with. The figures are plausible samples, and aren't quotes.
import ./desk { Desk }
import ./route { Days, Percent, Price, Route, SeaDays }
import ./tariff { Basis, Condition, Fee, Follows, Tariff }

// The ports, the days at sea and by courier, the freight for a container and a m³, and the tax.
const routes: List<(Text, Text, SeaDays, Days, Price, Price, Percent)> = [
  ("Singapore", "Rotterdam", 26, 3, 2350, 68, 21),
  ("Singapore", "Jakarta", 2, 1, 380, 18, 11),
  ("Singapore", "Ho Chi Minh City", 3, 1, 340, 16, 10),
  ("Singapore", "Dubai", 11, 2, 1250, 42, 10),
  ("Singapore", "Sydney", 14, 2, 1480, 55, 10),
  ("Singapore", "Los Angeles", 24, 3, 2900, 82, 10),
  ("Shanghai", "Singapore", 6, 2, 720, 24, 9),
  ("Hamburg", "Singapore", 29, 3, 1150, 46, 9),
]

const fees: List<(Text, Condition, Follows, Price, Basis)> = [
  ("Loading at the seller's", :always, :leg(:loading), 60, :shipment),
  ("Haulage to the port", :full, :leg(:haulage), 220, :unit),
  ("Pickup by van", :shared, :leg(:haulage), 120, :shipment),
  ("Export declaration", :always, :export_clearance, 45, :shipment),
  ("Certificate of origin", :always, :export_clearance, 30, :shipment),
  ("Origin terminal handling", :full, :leg(:origin_port), 215, :unit),
  ("Consolidation", :shared, :leg(:origin_port), 22, :unit),
  ("Lifting on", :full, :leg(:lifting_on), 65, :unit),
  ("Origin wharfage", :shared, :leg(:lifting_on), 6, :unit),
  ("Bill of lading", :paper, :leg(:lifting_on), 150, :shipment),
  ("Electronic bill of lading", :electronic, :leg(:lifting_on), 60, :shipment),
  ("Bill of lading and telex release", :telex, :leg(:lifting_on), 190, :shipment),
  ("Sea waybill", :waybill, :leg(:lifting_on), 50, :shipment),
  ("Lifting off", :full, :leg(:lifting_off), 75, :unit),
  ("Arrival wharfage", :shared, :leg(:lifting_off), 8, :unit),
  ("Arrival terminal handling", :full, :leg(:arrival_port), 290, :unit),
  ("Unpacking", :shared, :leg(:arrival_port), 35, :unit),
  ("Demurrage", :full, :leg(:arrival_port), 110, :unit_day),
  ("Warehouse storage", :shared, :leg(:arrival_port), 6, :unit_day),
  ("Import declaration", :always, :import_clearance, 120, :shipment),
  ("Haulage to the buyer", :full, :leg(:delivery), 380, :unit),
  ("Delivery by van", :shared, :leg(:delivery), 160, :shipment),
  ("Unloading at the buyer's", :always, :leg(:unloading), 80, :shipment),
  ("Courier for the papers", :paper, :party(:seller), 70, :shipment),
  ("Sending the collection", :collection, :party(:seller), 110, :shipment),
  ("Presenting the collection", :collection, :party(:buyer), 90, :shipment),
  ("Advising the credit", :credit, :party(:seller), 220, :shipment),
  ("Opening the credit", :credit, :party(:buyer), 350, :shipment),
  ("Letter of indemnity", :indemnity, :party(:buyer), 250, :shipment),
]

pub fn sample_desk() -> Desk {
  Desk {
    routes: List.filled_by(routes.size, route_at),
    tariff: Tariff { fees: List.filled_by(fees.size, fee_at) },
  }
}

fn route_at(index: Int) -> Route {
  (origin, destination, sea_days, courier_days, per_container, per_cubic_meter, import_tax) =
    routes[index]
  Route {
    id: index + 1,
    origin,
    destination,
    sea_days,
    courier_days,
    per_container,
    per_cubic_meter,
    import_tax,
  }
}

fn fee_at(index: Int) -> Fee {
  (name, condition, follows, price, basis) = fees[index]
  Fee { id: index + 1, name, condition, follows, price, basis }
}
