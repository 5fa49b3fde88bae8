// The choice of what to load and evict as NOTES.md words it, for the model. It sees the strip as
// the owner of each column, and shares no code with the real policy.
import ./special { Special }

pub type Chooser {
  column_cycles: Int,
  demand: [Int; 6] = [0; 6],
  halvings: Int = 0,
  refused_at: [Int?; 6] = [none; 6],
}

pub fn Chooser.new(column_cycles: Int) -> Chooser { Chooser { column_cycles } }

pub fn Chooser.note_use(edit self, special: Special, now: Int) {
  due = now / max(32 * @column_cycles, 2000)
  for _ in @halvings..due {
    for edit demand in @demand { demand /= 2 }
  }

  @halvings = due
  @demand[Int(special)] += special.software_cycles - special.latency
}

pub fn Chooser.choose(edit self, owners: [Special?], special: Special, now: Int) -> Int? {
  if @refused_at[Int(special)] is some(at) and now - at < @column_cycles { return none }
  offers = places(owners, special).map(first => {
    victims = owners_of(owners, special, first)
    var price = @demand_of(victims)
    if victims[..] is [victim] {
      for move in @prices_of_moves(owners, victim, special, first) { price = min(price, move) }
    }

    (price, victims.size, first)
  })

  if offers.min() is some((price, _, first)) and 2 * @demand[Int(special)] > 3 * price {
    return first
  }

  @refused_at[Int(special)] = now
  none
}

// The price of each other place that `victim` could have, once `special` is at `first`.
fn Chooser.prices_of_moves(
  self,
  owners: [Special?],
  victim: Special,
  special: Special,
  first: Int,
) -> List<Int> {
  var after = owners.map(owner => if owner == victim { none } else { owner })
  after[first..first + special.width].fill(special)
  places(after, victim).filter_map(place => {
    displaced = owners_of(after, victim, place)
    if displaced.has(special) { return none }
    2 * victim.width * @column_cycles + @demand_of(displaced)
  })
}

fn Chooser.demand_of(self, specials: [Special]) -> Int { specials.sum(each => @demand[Int(each)]) }

// Each column at which an instruction could start.
fn places(owners: [Special?], special: Special) -> List<Int> {
  List.filled_by(max(owners.size - special.width + 1, 0), first => first)
}

// The owners of the columns that `special` would cover, if it started at `first`.
pub fn owners_of(owners: [Special?], special: Special, first: Int) -> List<Special> {
  Special.all.filter(other => owners[first..first + special.width].has(other))
}
