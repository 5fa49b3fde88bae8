// Decides where an instruction should go, and whether it's worth what it would evict. That's only a
// guess about the future, and the strip keeps its own rules whatever is decided here. But two rules
// rest on the claims of `decide`: no load begins for an instruction that's left out, and nothing is
// evicted for a load that has enough adjacent free columns.
import ./special { Group, Special, all_specials, group_of, special_count }
import ./strip { Columns, Design, Strip }

// The past counts for half as much after the time that it takes to load this many columns. That's
// several loads, so that a burst which is over before a load could pay off doesn't cause a swap.
const half_life_columns = 32

// Even where loads are quick, it has to remember a loop that has a few dozen routines in it.
const min_half_life = 2000

// An instruction's demand is the time that its circuit has saved lately, or would have.
pub type Policy {
  // With one use a cycle at most, and the longest half-life, each stays far below a Size's limit.
  demand: [Size; special_count] = [0; special_count],
  half_life: Int,
  halves_at: Int,
  // When each instruction that was refused a place may ask again.
  retry_at: [Int; special_count] = [0; special_count],
  // When each instruction was last used, and when its latest load began.
  used_at: [Int; special_count] = [0; special_count],
  loaded_at: [Int?; special_count] = [none; special_count],
  // The instructions that the program says it uses. The rest are left out.
  pub readonly named: Group = all_specials,
}

pub fn Policy.new(design: Design) -> Policy {
  half_life = max(half_life_columns * design.column_cycles, min_half_life)
  Policy { half_life, halves_at: half_life }
}

pub fn Policy.set_named(edit self, named: Group) { @named = named }

fn Policy.is_named(self, special: Special) -> Bool { @named & group_of(special) != 0 }

// The demand that an eviction would cost. One that's left out keeps its own for when it's named.
fn Policy.demand_at_stake(self, victim: Special) -> Int {
  if @is_named(victim) { @demand[Int(victim)] } else { 0 }
}

pub fn Policy.note_use(edit self, special: Special, now: Int) {
  if @halves_at <= now { @fade(now) }
  @demand[Int(special)] += special.saving()
  @used_at[Int(special)] = now
}

pub fn Policy.note_load(edit self, special: Special, begins_at: Int) {
  @loaded_at[Int(special)] = begins_at
}

// Whether `victim` has gone unused ever since the latest load of `to` began.
fn Policy.is_stale(self, victim: Special, to: Special) -> Bool {
  @loaded_at[Int(to)] is some(began_at) and @used_at[Int(victim)] < began_at
}

// Does all the halvings that are due at once, since there may be millions of them.
fn Policy.fade(edit self, now: Int) {
  halvings = (now - @halves_at) / @half_life + 1

  // A demand fits in 63 bits, so nothing is left of it after that many.
  for edit demand in @demand {
    demand = if halvings < 63 { demand >> halvings } else { 0 }
  }

  @halves_at += halvings * @half_life
}

// Returns the column at which to load an instruction now, if any. Demand changes slowly and the
// search isn't cheap, so a refusal stands for the time that one column takes to load.
pub fn Policy.decide(edit self, strip: Strip, special: Special, now: Int) -> Columns? {
  claim if result is some(column) { column + special.width <= strip.design.columns }
  claim if result is some(column) and strip.has_room(special) { strip.is_free(special, column) }
  claim if result is not none { (@named >> Int(special)) & 1 == 1 }

  // Being left out isn't a refusal, so it starts no wait.
  if now < @retry_at[Int(special)] or not @is_named(special) { return none }
  choice = @choose_column(strip, special)
  if choice is none { @retry_at[Int(special)] = now + strip.design.column_cycles }
  choice
}

// Returns the first column of the best place for an instruction, or none if it's better off in
// software.
fn Policy.choose_column(self, strip: Strip, special: Special) -> Columns? {
  claim if result is some(column) { column + special.width <= strip.design.columns }
  claim if result is some(column) and strip.has_room(special) { strip.is_free(special, column) }

  if special.width > strip.design.columns { return none }

  // On a crowded strip most searches end in a refusal. So the first looks only at demand, and
  // leaves out the work of breaking ties until a load is known to be worth making.
  last = strip.design.columns - special.width
  (_, least_demand) = cheapest(last, column => @demand_in_the_way(strip, special, column))
  if not @outweighs(special, least_demand) { return @choose_by_packing(strip, special) }
  (best, _) = cheapest(last, column => @price(strip, special, column))
  best
}

// Of the columns up to `last`, returns the leftmost that has the least price, and that price.
fn cheapest<P: Ordered + Plain>(last: Columns, price_at: fn(Columns) -> P) -> (Columns, P) {
  claim result.0 <= last and result.1 == price_at(result.0)
  claim every column in 0..=last { result.1 <= price_at(column) }

  var best: Columns = 0, least = price_at(0)
  for column in 1..=last {
    price = price_at(column)
    if price < least { (best, least) = (column, price) }
  }

  (best, least)
}

// Without a margin, two instructions in equal demand would keep evicting each other.
fn Policy.outweighs(self, special: Special, displaced_demand: Int) -> Bool {
  2 * @demand[Int(special)] > 3 * displaced_demand
}

// The demand of the instructions that a load at this column would evict.
fn Policy.demand_in_the_way(self, strip: Strip, special: Special, column: Columns) -> Int {
  claim result >= 0
  claim if strip.is_free(special, column) { result == 0 }

  var demand = 0
  for other in Special.all {
    if strip.is_in_the_way(other, special, column) { demand += @demand_at_stake(other) }
  }

  demand
}

// What a load would cost the instructions that it evicts. Less is better, in the order of the
// fields. Stale victims aren't counted, or else two that take turns could keep evicting each other
// to spare one that's never used again.
data Price { demand: Int = 0, evicts: Bool = false, victims_not_stale: Int = 0 }

Price is Ordered

fn Policy.price(self, strip: Strip, special: Special, column: Columns) -> Price {
  claim result.demand >= 0
  claim if strip.is_free(special, column) { result == Price {} } else { result.evicts }

  var price = Price { demand: @demand_in_the_way(strip, special, column) }
  for other in Special.all {
    if strip.is_in_the_way(other, special, column) {
      price.evicts = true
      if not @is_stale(other, to: special) { price.victims_not_stale += 1 }
    }
  }

  price
}

// A favorite in the middle of the strip mustn't keep out an instruction that would fit beside it.
// So this looks for room as if the strip were packed from the left, and returns the column where
// the packed part ends. A favorite that's evicted from there comes back further along.
fn Policy.choose_by_packing(self, strip: Strip, special: Special) -> Columns? {
  claim if result is some(column) { column + special.width <= strip.design.columns }
  claim if result is not none { @demand[Int(special)] > 0 }

  // Only those that it outweighs could give up their room, and usually there are none.
  var weaker: Group = 0
  for other in Special.all {
    is_loaded = strip.units[Int(other)] is not none
    if is_loaded and @outweighs(special, @demand_at_stake(other)) { weaker |= group_of(other) }
  }

  var best: Packing? = none
  for leaving in 0..=weaker {
    if leaving & ~weaker != 0 { continue }
    packing = @packing_of(strip, leaving)
    fits = packing.packed_width + packing.moving_width + special.width <= strip.design.columns
    if fits and (best is not some(least) or packing < least) { best = packing }
  }

  Packing { dropped_demand, moving_width, packed_width } = try best

  // One that moves has to lose at least a load's time first, and about that again while it loads.
  // That's paid once, so it's weighed against all the time lost, and not against demand.
  cost = (special.width + 2 * moving_width) * strip.design.column_cycles
  if strip.lost[Int(special)] < cost or not @outweighs(special, dropped_demand) { return none }
  packed_width
}

// The demand of the instructions that would give up their room, the width of those that would have
// to move, and the width of those that are already side by side at the left. Less is better.
data Packing { dropped_demand: Int, moving_width: Size, packed_width: Size }

Packing is Ordered

fn Policy.packing_of(self, strip: Strip, leaving: Group) -> Packing {
  // `taken` has a bit for each column of the instructions that stay.
  var dropped_demand = 0, taken = u64(0)
  for other in Special.all {
    unit = strip.units[Int(other)] else continue
    if leaving & group_of(other) == 0 {
      taken |= ((u64(1) << other.width) - 1) << unit.column
    } else {
      dropped_demand += @demand_at_stake(other)
    }
  }

  packed_width = (~taken).trailing_zeros()
  Packing { dropped_demand, moving_width: taken.count_ones() - packed_width, packed_width }
}
