// Decides where an instruction should go, and whether it's worth what it would evict. This is only
// a guess about the future, so none of the strip's rules depends on it.
import ./special { Special, special_count }
import ./strip { Columns, Design, Strip }

// The past counts for half as much after the time that it takes to load this many columns. That's
// several loads, so that a burst which is over before a load could pay off doesn't cause a swap.
const half_life_columns = 32

// Even where loads are quick, it has to remember a loop that has a few dozen routines in it.
const min_half_life = 2000

// An instruction's demand is the time that its circuit has saved lately, or would have.
pub type Policy {
  demand: [Int; special_count] = [0; special_count],
  half_life: Int,
  halves_at: Int,
  // When each instruction that was refused a place may ask again.
  retry_at: [Int; special_count] = [0; special_count],
}

pub fn Policy.new(design: Design) -> Policy {
  half_life = max(half_life_columns * design.column_cycles, min_half_life)
  Policy { half_life, halves_at: half_life }
}

pub fn Policy.note_use(edit self, special: Special, now: Int) {
  while @halves_at <= now {
    for edit demand in @demand { demand /= 2 }
    @halves_at += @half_life
  }

  @demand[Int(special)] += special.software_cycles - special.latency
}

// Returns the column at which to load an instruction now, if any. Demand changes slowly and the
// search isn't cheap, so a refusal stands for the time that one column takes to load.
pub fn Policy.decide(edit self, strip: Strip, special: Special, now: Int) -> Columns? {
  claim if result is some(column) { column + special.width <= strip.design.columns }

  if now < @retry_at[Int(special)] { return none }
  choice = @choose_column(strip, special)
  if choice is none { @retry_at[Int(special)] = now + strip.design.column_cycles }
  choice
}

// Returns the first column of the best place for an instruction, or none if it's better off in
// software.
fn Policy.choose_column(self, strip: Strip, special: Special) -> Columns? {
  claim if result is some(column) { column + special.width <= strip.design.columns }

  if special.width > strip.design.columns { return none }
  var best: Columns = 0, least = @price(strip, special, 0)
  for column in 1..=strip.design.columns - special.width {
    price = @price(strip, special, column)
    if price < least { (best, least) = (column, price) }
  }

  // Without a margin, two instructions in equal demand would keep evicting each other.
  (displaced_demand, _) = least
  if 2 * @demand[Int(special)] > 3 * displaced_demand { best } else { none }
}

// What a load at this column would cost the instructions that it evicts, and their number.
fn Policy.price(self, strip: Strip, special: Special, column: Columns) -> (Int, Int) {
  var demand = 0, victims = 0, last_victim = special
  for other in Special.all {
    if strip.is_in_the_way(other, special, column) {
      demand += @demand[Int(other)]
      victims += 1
      last_victim = other
    }
  }

  // Otherwise a favorite in the middle of the strip would keep out one that fits beside it. Several
  // victims aren't priced this way, since they might all be counting on the same columns.
  if victims == 1 and @price_of_move(strip, last_victim, special, column) is some(price) {
    demand = min(demand, price)
  }

  (demand, victims)
}

// What it would cost for `victim` to come back in another place, once `special` has this column.
fn Policy.price_of_move(
  self,
  strip: Strip,
  victim: Special,
  special: Special,
  column: Columns,
) -> Int? {
  var least: Int? = none
  for place in 0..=strip.design.columns - victim.width {
    if place < column + special.width and column < place + victim.width { continue }

    // It has to lose the cost of a load first, and loses about as much again while it loads.
    var price = 2 * strip.design.load_cycles(victim)
    for other in Special.all {
      if other != victim and strip.is_in_the_way(other, victim, place) {
        price += @demand[Int(other)]
      }
    }

    least = min(price, least else price)
  }

  least
}
