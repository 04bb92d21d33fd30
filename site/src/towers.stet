// A goat that finds its perch taken stands on the goat that took it.
import ./goat { Level, Perch, spots_on_a_limb }
import ./herd { GoatId, Herd }
import ./tree { Tree }

// Seats the goats that have just reached their goals, and lets down those whose footing has walked
// off. Returns the goats that found no room.
pub fn stack(edit herd: Herd, tree: Tree) -> List<GoatId> {
  proved require herd.fits(tree)
  claim never panics
  claim herd.fits(tree) and herd.only_climbers_differ_from(old herd)

  // Each perch has a bit for each level that's taken.
  var taken = List.filled(tree.limbs.size * spots_on_a_limb, u8(0))
  for goat in herd.goats {
    if goat.place is :perched(_, level) { taken[number_of(goat.goal)] |= 1 << level }
  }

  var turned_away = List<GoatId>()
  for id in 0..herd.goats.size {
    edit tower = taken[number_of(herd.goats[id].goal)]
    if herd.goats[id].place is :perched(_, level) {
      if lowest_gap(tower) is some(gap) and gap < level {
        tower ^= (1 << level) | (1 << gap)
        herd.perch(id, gap)
      }
    } else if herd.goats[id].has_arrived() {
      if lowest_gap(tower) is some(gap) {
        tower |= 1 << gap
        herd.perch(id, gap)
      } else {
        turned_away.push(id)
      }
    }
  }

  turned_away
}

fn number_of(perch: Perch) -> Int { perch.limb * spots_on_a_limb + perch.spot }

fn lowest_gap(tower: u8) -> Level? { Level.of((~tower).trailing_zeros()) }
