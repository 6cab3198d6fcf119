// Who hears which news.
import ./bonds { Bond }
import ./events { Event }
import ./ice { Ice }
import ./players { Players }

// An event with a place is news to the owners of the rafts there, and any other to everyone. The
// rafts are taken as they were before the cracks that have just happened, since a piece that broke
// off may be far from the event.
pub fn of(event: Event, happened: [Event], ice: Ice, present: Players) -> List<Text> {
  proved require happened.has(event), events.are_traceable(happened, ice)

  place = event.place() else return present.names()
  cracked = happened.filter_map(each => if each is :cracked(pair) { Bond { pair } } else { none })
  joining = ice.bonds + cracked
  prove every bond in joining { ice.has_plates(bond.pair) }
  concerned = bonds.group_around(place.low, joining) + bonds.group_around(place.high, joining)
  Set.of(concerned.map(number => ice.plates[number].owner)).keys()
}
