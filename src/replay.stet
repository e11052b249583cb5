// Counts where a night's parcels go on both sides of a comparison.
import ./changes { Change, Move, Place }
import ./codes
import ./destinations { Chute, Destination }
import ./parcels { Parcel }

// How many parcels each side sends to a destination.
pub data Load { before: Int, after: Int }

pub type Replay {
  pub readonly parcels: Int,
  pub readonly changed_in_ranges: Int,
  pub readonly changed_malformed: Int,
  by_destination: Map<Destination, Load>,
  by_place: Map<Place, Int>,
}
  // No parcel is lost or counted twice, on either side or among the ranges.
  claim @by_destination.values().sum(load => load.before) == @parcels
  claim @by_destination.values().sum(load => load.after) == @parcels
  claim @by_place.values().sum() == @changed_in_ranges

pub fn Replay.new() -> Replay {
  claim result.parcels == 0 and result.changed_in_ranges == 0 and result.changed_malformed == 0
  claim every destination: Destination { result.load(destination) == Load { before: 0, after: 0 } }
  claim every place: Place { result.count_at(place) == 0 }

  Replay {
    parcels: 0,
    changed_in_ranges: 0,
    changed_malformed: 0,
    by_destination: Map(),
    by_place: Map(),
  }
}

pub fn Replay.count_at(self, place: Place) -> Int { @by_place.get(place) else 0 }

spec fn Replay.load(self, destination: Destination) -> Load {
  @by_destination.get(destination) else Load { before: 0, after: 0 }
}

spec fn one_if(condition: Bool) -> Int {
  if condition { 1 } else { 0 }
}

// Whether this has just one more parcel than `earlier`, which went to `from` and now goes to `to`.
spec fn Replay.has_one_more(self, earlier: Replay, from: Destination, to: Destination) -> Bool {
  @parcels == earlier.parcels + 1 and every destination: Destination {
    @load(destination).before == earlier.load(destination).before + one_if(destination == from)
      and @load(destination).after == earlier.load(destination).after + one_if(destination == to)
  }
}

fn Replay.add_loads(edit self, from: Destination, to: Destination) {
  @parcels += 1
  @by_destination.get_or_insert(from, Load { before: 0, after: 0 }).before += 1
  @by_destination.get_or_insert(to, Load { before: 0, after: 0 }).after += 1
}

const by_hand = Destination { chute: :hand, flight: none }

// Counts a line that can't be read.
pub fn Replay.add_unreadable(edit self) {
  claim @has_one_more(old self, by_hand, by_hand)
  claim @changed_in_ranges == old @changed_in_ranges
    and @changed_malformed == old @changed_malformed
  claim every place: Place { @count_at(place) == (old self).count_at(place) }

  @add_loads(by_hand, by_hand)
}

// Counts a parcel that went to `from` and now goes to `to`, and its place in the ranges if it has
// one.
pub fn Replay.add(edit self, parcel: Parcel, from: Destination, to: Destination, found: [Change]) {
  proved require changes.is_ordered(found)
  claim @has_one_more(old self, from, to)
  claim @changed_malformed
    == old @changed_malformed + one_if(not codes.is_well_formed(parcel.code) and from != to)

  // It's counted as changed just if the ranges list it, and then just in the period that does.
  claim @changed_in_ranges
    == old @changed_in_ranges + one_if(
      codes.parse(parcel.code) is some(code) and any move: Move {
        changes.says(found, code, parcel.service, parcel.arrival, move)
      }
    )

  claim every place: Place {
    @count_at(place)
      == (old self).count_at(place) + one_if(
        codes.parse(parcel.code) is some(code)
          and changes.locate(found, code, parcel.service, parcel.arrival) == place
      )
  }

  @add_loads(from, to)
  if codes.parse(parcel.code) is some(code) {
    place = changes.locate(found, code, parcel.service, parcel.arrival) else return
    @changed_in_ranges += 1
    @by_place.get_or_insert(place, 0) += 1
  } else if from != to {
    @changed_malformed += 1
  }
}

table rank(chute: Chute) -> (Int, Int) {
  :aircraft(number) => (0, number)
  :hold             => (1, 0)
  :hand             => (2, 0)
}

// Lists the destinations that got a parcel, in the order of their chutes. If a chute has two
// flights, the old one comes first, and that's the one that gets no parcels now.
pub fn Replay.loads(self) -> List<MapEntry<Destination, Load>> {
  claim result.sum(entry => entry.value.before) == @parcels
  claim result.sum(entry => entry.value.after) == @parcels
  claim every entry in result { entry.value == @load(entry.key) }

  @by_destination.entry_list().sorted_by(entry => (rank(entry.key.chute), entry.value.after > 0))
}
