// Each student's tombstones. A student is known here by their seat, which counts from 0.
import sorted { SortedMap }
import ./problem { counter_is_full }
import ./ranking { Ranking, Standing }
import ./tree { NodeId }

pub type Cause = deleted | replaced

// The discarded node still has its name, its link to its parent folder, and its blocks.
pub data Tombstone { node: NodeId, blocks: Size, cause: Cause, when: Moment }

// Tombstones are numbered across the whole class in the order that they're made, and a number is
// never used again. So a lower number is older, whatever the caller's clock says.
pub type LossId = Int

type Basket { tombstones: SortedMap<LossId, Tombstone> }
  claim @tombstones.is_valid()

// Each student's total of blocks is in their standing in the ranking, and `blocks` is the class's.
// `places` says where each node's tombstone is.
pub type Baskets {
  baskets: List<Basket>,
  ranking: Ranking,
  pub readonly last_id: LossId,
  pub readonly blocks: Size,
  places: ProofOnly<SpecMap<NodeId, Place>>,
}
  claim @blocks == @baskets.sum(basket => basket.weight())
  claim @ranking.standings.size == @baskets.size
  claim every seat, basket in @baskets {
    standing = @ranking.standings[seat]
    standing.seat == seat
      and standing.blocks == basket.weight()
      and standing.oldest == basket.oldest()
  }
  claim every basket in @baskets {
    every entry in basket.tombstones.entries() { entry.key <= @last_id }
  }
  claim every node: NodeId {
    if @place_of(node) is some(place) {
      @find(place.seat, place.id) is some(tombstone) and tombstone.node == node
    }
  }
  claim every seat: Size {
    every id: LossId {
      if @find(seat, id) is some(tombstone) { @place_of(tombstone.node) == Place { seat, id } }
    }
  }

// Proof-only fields can't be compared as a program runs, so this leaves them out.
pub Baskets is Equal {
  fn equals(self, other: Self) -> Bool {
    @baskets == other.baskets
      and @ranking == other.ranking
      and (@last_id, @blocks) == (other.last_id, other.blocks)
  }
}

pub fn Baskets.new() -> Baskets {
  Baskets {
    baskets: [],
    ranking: Ranking.new(),
    last_id: 0,
    blocks: 0,
    places: proof_only(SpecMap<NodeId, Place>()),
  }
}

pub fn Baskets.add_seat(edit self) {
  claim @has_all_of(old self) and (old self).has_all_of(self)
  claim every node: NodeId { @place_of(node) == (old self).place_of(node) }
  claim @seat_count() == (old self).seat_count() + 1
    and @blocks == old @blocks
    and @last_id == old @last_id

  @baskets.push(Basket { tombstones: SortedMap.new() })
  @ranking.add_seat()
}

pub fn Baskets.blocks_of(self, seat: Size) -> Size { @ranking.standings[seat].blocks }

pub fn Baskets.tombstones(self, seat: Size) -> read SortedMap<LossId, Tombstone> {
  @baskets[seat].tombstones
}

internal fn Baskets.add(edit self, seat: Size, tombstone: Tombstone) -> LossId {
  proved require @place_of(tombstone.node) is none
  proved require seat < @seat_count() and @blocks + tombstone.blocks <= 1 << 56
  claim never panics except [counter_is_full]
  claim @moves_only(old self, tombstone.node, Place { seat, id: result })
  claim @seat_count() == (old self).seat_count() and @blocks == old @blocks + tombstone.blocks
  claim @find(seat, result) == tombstone and result == @last_id == old @last_id + 1
  claim @differs_only_at(old self, seat, result)

  // It's newer than every other, so it takes the place of none.
  claim every other: Size {
    every id: LossId {
      if (old self).has(other, id) { id < result }
    }
  }

  proof basket_has_room(self, seat)
  @last_id = @last_id.checked_add(1) else counter_is_full()
  edit basket = @baskets[seat]
  put(edit basket.tombstones, @last_id, tombstone)
  update_totals(edit @ranking, edit @blocks, seat, basket, tombstone.blocks)
  @places = proof_only(@places.with_entry(tombstone.node, Place { seat, id: @last_id }))
  @last_id
}

// The prover only sees that the map has room if a `require` says so.
fn put(edit tombstones: SortedMap<LossId, Tombstone>, id: LossId, tombstone: Tombstone) {
  require tombstones.size <= 1 << 32

  _ = tombstones.put(id, tombstone)
}

// Returns none, and changes nothing, if this student has no such tombstone.
internal fn Baskets.remove(edit self, seat: Size, id: LossId) -> Tombstone? {
  proved require seat < @seat_count()
  claim never panics
  claim @seat_count() == (old self).seat_count()
    and @blocks == old @blocks - (result?.blocks else 0)
  claim @weight(seat) == (old self).weight(seat) - (result?.blocks else 0)
  claim result == (old self).find(seat, id) and not @has(seat, id)
  claim @differs_only_at(old self, seat, id)
  claim if result is some(tombstone) { @moves_only(old self, tombstone.node, none) }
  claim @last_id == old @last_id
  claim if result is none { identical(self, old self) }

  tombstone = try @baskets[seat].tombstones.get(id)
  edit basket = @baskets[seat]
  _ = basket.tombstones.remove(id)
  update_totals(edit @ranking, edit @blocks, seat, basket, -tombstone.blocks)
  @places = proof_only(@places.without(tombstone.node))
  tombstone
}

// Takes some blocks off a tombstone, which keeps its id and so its age.
internal fn Baskets.lighten(edit self, seat: Size, id: LossId, blocks: Size) {
  proved require @find(seat, id) is some(tombstone) and blocks <= tombstone.blocks
  claim never panics
  claim @seat_count() == (old self).seat_count() and @blocks == old @blocks - blocks
  claim (old self).find(seat, id) is some(was)
    and @find(seat, id) is some(kept)
    and is_lighter(kept, was, blocks)
  claim @differs_only_at(old self, seat, id) and @last_id == old @last_id
  claim every node: NodeId { @place_of(node) == (old self).place_of(node) }

  edit basket = @baskets[seat]
  edit tombstone = basket.tombstones.get(id) else panic("the loss is listed")
  tombstone.blocks -= blocks
  update_totals(edit @ranking, edit @blocks, seat, basket, -blocks)
}

// Brings the totals and the ranking up to date, once a basket's blocks have changed by this much.
// It isn't a method, since the claims of `Baskets` don't hold until it's done.
inline fn update_totals(
  edit ranking: Ranking,
  edit class_blocks: Size,
  seat: Size,
  basket: Basket,
  change: Int,
) {
  proved require seat < ranking.standings.size and 0 <= class_blocks + change <= 1 << 56
  proved require 0 <= ranking.standings[seat].blocks + change <= 1 << 56

  class_blocks += change
  blocks = ranking.standings[seat].blocks + change
  ranking.update(Standing { seat, blocks, oldest: basket.oldest() })
}

fn Basket.oldest(self) -> LossId { @tombstones.first()?.key else 0 }

pub data Victim { seat: Size, id: LossId, tombstone: Tombstone }

// Removes the oldest tombstone of the student whose tombstones hold the most blocks.
pub fn Baskets.remove_victim(edit self) -> Victim {
  require @blocks > 0
  claim never panics
  claim @seat_count() == (old self).seat_count()
    and @blocks == old @blocks - result.tombstone.blocks
  claim @moves_only(old self, result.tombstone.node, none) and @last_id == old @last_id
  claim (old self).find(result.seat, result.id) == result.tombstone
  claim not @has(result.seat, result.id) and @differs_only_at(old self, result.seat, result.id)
  claim (old self).is_next_to_go(result.seat, result.id)

  leader = @ranking.leader() else panic("the blocks are in somebody's basket")
  tombstone = @remove(leader.seat, leader.oldest) else panic("the leader's basket isn't empty")
  Victim { seat: leader.seat, id: leader.oldest, tombstone }
}

// The rest is only for the proofs.

pub spec fn Baskets.seat_count(self) -> Int { @baskets.size }

pub spec fn Baskets.find(self, seat: Int, id: Int) -> Tombstone? {
  if 0 <= seat < @baskets.size { @baskets[seat].tombstones.value_of(id) } else { none }
}

pub spec fn Baskets.has(self, seat: Int, id: Int) -> Bool { @find(seat, id) is not none }

// The only difference is that it has this many fewer blocks.
pub spec fn is_lighter(tombstone: Tombstone, before: Tombstone, blocks: Int) -> Bool {
  tombstone.node == before.node
    and tombstone.blocks == before.blocks - blocks
    and tombstone.cause == before.cause
    and tombstone.when == before.when
}

pub data Place { seat: Size, id: LossId }

pub spec fn Baskets.place_of(self, node: NodeId) -> Place? { @places.get(node) }

pub spec fn Baskets.moves_only(self, before: Baskets, node: NodeId, to: Place?) -> Bool {
  every other: NodeId {
    @place_of(other) == if other == node { to } else { before.place_of(other) }
  }
}

// The blocks that a student's tombstones hold, counted afresh.
pub spec fn Baskets.weight(self, seat: Int) -> Int {
  if not 0 <= seat < @baskets.size { return 0 }
  @baskets[seat].weight()
}

spec fn Basket.weight(self) -> Int { @tombstones.entries().sum(entry => entry.value.blocks) }

// It's this student's oldest item, and nobody's tombstones hold more blocks. On a tie, nobody who
// is as heavy has anything older.
pub spec fn Baskets.is_next_to_go(self, seat: Int, id: Int) -> Bool {
  @has(seat, id) and every other: Size {
    @weight(other) <= @weight(seat)
      and if @weight(other) == @weight(seat) {
        every other_id: LossId {
          if @has(other, other_id) { id <= other_id }
        }
      }
  }
}

pub spec fn Baskets.differs_only_at(self, before: Baskets, seat: Int, id: Int) -> Bool {
  every other_seat: Size {
    every other_id: LossId {
      (other_seat == seat and other_id == id)
        or @find(other_seat, other_id) == before.find(other_seat, other_id)
    }
  }
}

pub spec fn Baskets.has_all_of(self, before: Baskets) -> Bool {
  every seat: Size {
    every id: LossId {
      if before.has(seat, id) { @find(seat, id) == before.find(seat, id) }
    }
  }
}

// A node has at most one tombstone, so a basket is never full.
proof fn basket_has_room(lists: Baskets, seat: Size) {
  require seat < lists.baskets.size
  claim lists.baskets[seat].tombstones.entries().size <= 1 << 32

  entries = lists.baskets[seat].tombstones.entries()
  pigeonhole_in_range(entries, entry => entry.value.node, 0, 1 << 32)
}
