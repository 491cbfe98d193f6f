// The tower as it's saved, gathered up for the queries to work on.
import extra/text_order
import ./state { State }

pub data Home { key id: Text, label: Text, floor: Int }

// `homes` runs from the lowest floor up, and by label along each floor.
pub type Tower { pub readonly homes: List<Home> }

pub fn Tower.new(db: State) -> Tower {
  var homes = db.apartments.all().map(row => {
    apartment = row.value()
    Home { id: row.key(), label: apartment.label, floor: apartment.floor }
  })

  homes.sort_by(home => (home.floor, text_order.sort_key(home.label)))
  Tower { homes }
}
