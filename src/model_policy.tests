// The choice of what to load and evict as README.md and NOTES.md word it, for the model. It sees
// the strip as the owner of each column, and shares no code with the real policy.
import ./special { Special }

pub type Chooser {
  column_cycles: Int,
  // Without this, nothing is ever stale, so a test can see what that rule changes.
  sees_stale: Bool,
  demand: [Int; 6] = [0; 6],
  halvings: Int = 0,
  refused_at: [Int?; 6] = [none; 6],
  // For each instruction that has ever been loaded, those that have been used since its latest
  // load.
  used_since_load: Map<Special, Set<Special>> = Map(),
  pub left_out: List<Special> = [],
}

pub fn Chooser.new(column_cycles: Int, sees_stale: Bool) -> Chooser {
  Chooser { column_cycles, sees_stale }
}

pub fn Chooser.note_use(edit self, special: Special, now: Int) {
  due = now / max(32 * @column_cycles, 2000)
  for _ in @halvings..due {
    if @demand.all(demand => demand == 0) { break }
    for edit demand in @demand { demand /= 2 }
  }

  @halvings = due
  @demand[Int(special)] += special.software_cycles - special.latency
  for _, edit used in @used_since_load { used.add(special) }
}

pub fn Chooser.note_load(edit self, special: Special) { @used_since_load[special] = Set() }

fn Chooser.is_stale(self, loaded: Special, to: Special) -> Bool {
  @sees_stale and @used_since_load.get(to) is some(used) and not used.has(loaded)
}

pub fn Chooser.choose(
  edit self,
  owners: [Special?],
  special: Special,
  lost: Int,
  now: Int,
) -> Int? {
  if @refused_at[Int(special)] is some(at) and now - at < @column_cycles { return none }
  offers = places(owners, special).map(first => {
    victims = owners_of(owners, special, first)
    not_stale = victims.count(victim => not @is_stale(victim, to: special))
    (@demand_of(victims), not victims.is_empty(), not_stale, first)
  })

  if offers.min() is some((price, _, _, first)) and 2 * @demand[Int(special)] > 3 * price {
    return first
  }

  if @packings(owners, special).min() is some((price, moved, first))
      and 2 * @demand[Int(special)] > 3 * price
      and lost >= special.width * @column_cycles + 2 * moved * @column_cycles {
    return first
  }

  @refused_at[Int(special)] = now
  none
}

// For each group whose leaving would make room: its demand, how many of the other columns would
// have to move, and the first gap.
fn Chooser.packings(self, owners: [Special?], special: Special) -> List<(Int, Int, Int)> {
  var groups: List<List<Special>> = [[]]
  for loaded in Special.all.filter(each => owners.has(each)) {
    groups.append(groups.map(group => group + [loaded]))
  }

  groups.filter_map(leaving => {
    is_free = owners.map(owner => owner is not some(loaded) or leaving.has(loaded))
    if is_free.count(free => free) < special.width { return none }
    gap = is_free.find(true) else panic("there's room")
    (@demand_of(leaving), is_free[gap..].count(free => not free), gap)
  })
}

fn Chooser.demand_of(self, specials: [Special]) -> Int {
  specials.filter(each => not @left_out.has(each)).sum(each => @demand[Int(each)])
}

// Each column at which an instruction could start.
fn places(owners: [Special?], special: Special) -> List<Int> {
  List.filled_by(max(owners.size - special.width + 1, 0), first => first)
}

// The owners of the columns that `special` would cover, if it started at `first`.
pub fn owners_of(owners: [Special?], special: Special, first: Int) -> List<Special> {
  Special.all.filter(other => owners[first..first + special.width].has(other))
}
