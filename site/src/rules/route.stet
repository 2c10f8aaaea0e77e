// The sea routes that the desk quotes.
import fields
import json { Json }
import unicode
import ./shipment { Sgd }

pub type Name = Text where not it.is_blank(), "Enter a name."
pub type Days = Int where 0 <= it <= 365, "Enter a whole number of days from 0 to 365."
pub type SeaDays = Int where 1 <= it <= 365, "Enter a whole number of days from 1 to 365."
pub type Price = Sgd where 0 <= it <= 1_000_000, "Enter an amount from 0 to 1,000,000."
pub type Rate = Decimal(2)
pub type Percent = Rate where 0 <= it <= 1000, "Enter a percentage from 0 to 1,000."

pub data Route {
  key id: Int,
  origin: Name,
  destination: Name,
  sea_days: SeaDays,
  courier_days: Days,
  per_container: Price,
  per_cubic_meter: Price,
  import_tax: Percent,
}

pub Route is Json
pub Route is fields.Fields

pub fn Route.title(self) -> Text { "{@origin} → {@destination}" }

// Each desk numbers its own routes, so only the ports can match one with another desk's.
pub fn Route.has_ports_of(self, other: Route) -> Bool {
  unicode.name_key(@origin) == unicode.name_key(other.origin)
    and unicode.name_key(@destination) == unicode.name_key(other.destination)
}
