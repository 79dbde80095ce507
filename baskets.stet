// Each student's tombstones. A student is known here by their seat, which counts from 0.
import sorted { SortedMap }
import ./ranking { Ranking, Standing }
import ./tree { NodeId }

pub type Cause = deleted | replaced

// The discarded node still has its name, its link to its parent folder, and its blocks.
pub data Tombstone { node: NodeId, blocks: Size, cause: Cause, when: Moment }

// Tombstones are numbered across the whole class in the order that they're made, and a number is
// never used again. So a lower number is older, whatever the caller's clock says.
pub type LossId = Int

type Basket { tombstones: SortedMap<LossId, Tombstone>, blocks: Size }
  claim @tombstones.is_valid()
  claim @blocks == @tombstones.entries().sum(entry => entry.value.blocks)

pub type Baskets {
  baskets: List<Basket>,
  ranking: Ranking,
  last_id: LossId,
  pub readonly blocks: Size,
}
  claim @blocks == @baskets.sum(basket => basket.blocks)
  claim @ranking.standings.size == @baskets.size
  claim every seat, basket in @baskets { @ranking.standings[seat] == standing_of(seat, basket) }
  claim every basket in @baskets {
    every entry in basket.tombstones.entries() { entry.key <= @last_id }
  }

pub fn Baskets.new() -> Baskets {
  Baskets { baskets: [], ranking: Ranking.new(), last_id: 0, blocks: 0 }
}

pub fn Baskets.add_seat(edit self) {
  claim @has_all_of(old self)

  @baskets.push(Basket { tombstones: SortedMap.new(), blocks: 0 })
  @ranking.add_seat()
}

pub fn Baskets.blocks_of(self, seat: Size) -> Size { @baskets[seat].blocks }

pub fn Baskets.tombstones(self, seat: Size) -> read SortedMap<LossId, Tombstone> {
  @baskets[seat].tombstones
}

pub fn Baskets.add(edit self, seat: Size, tombstone: Tombstone) -> LossId {
  claim @find(seat, result) == tombstone
  claim @differs_only_at(old self, seat, result)

  // It's newer than every other, so it takes the place of none.
  claim every other: Size {
    every id: LossId {
      if (old self).has(other, id) { id < result }
    }
  }

  @last_id += 1
  edit basket = @baskets[seat]
  _ = basket.tombstones.put(@last_id, tombstone)
  basket.blocks += tombstone.blocks
  @blocks += tombstone.blocks
  @ranking.update(standing_of(seat, @baskets[seat]))
  @last_id
}

// Returns none, and changes nothing, if this student has no such tombstone.
pub fn Baskets.remove(edit self, seat: Size, id: LossId) -> Tombstone? {
  claim result == (old self).find(seat, id) and not @has(seat, id)
  claim @differs_only_at(old self, seat, id)
  claim if result is none { identical(self, old self) }

  tombstone = try @baskets[seat].tombstones.get(id)
  edit basket = @baskets[seat]
  _ = basket.tombstones.remove(id)
  basket.blocks -= tombstone.blocks
  @blocks -= tombstone.blocks
  @ranking.update(standing_of(seat, @baskets[seat]))
  tombstone
}

fn standing_of(seat: Size, basket: Basket) -> Standing {
  Standing { seat, blocks: basket.blocks, oldest: basket.tombstones.first()?.key else 0 }
}

pub data Victim { seat: Size, id: LossId, tombstone: Tombstone }

// Removes the oldest tombstone of the student whose tombstones hold the most blocks.
pub fn Baskets.remove_victim(edit self) -> Victim {
  require @blocks > 0
  claim (old self).find(result.seat, result.id) == result.tombstone
  claim not @has(result.seat, result.id) and @differs_only_at(old self, result.seat, result.id)
  claim every id: LossId {
    if (old self).has(result.seat, id) { result.id <= id }
  }

  claim every seat: Size { (old self).weight(seat) <= (old self).weight(result.seat) }

  // On a tie, nobody who is as heavy has anything older.
  claim every seat: Size {
    if (old self).weight(seat) == (old self).weight(result.seat) {
      every id: LossId {
        if (old self).has(seat, id) { result.id <= id }
      }
    }
  }

  leader = @ranking.leader() else panic("the blocks are in somebody's basket")
  tombstone = @remove(leader.seat, leader.oldest) else panic("the leader's basket isn't empty")
  Victim { seat: leader.seat, id: leader.oldest, tombstone }
}

// The rest is only for the proofs.

pub spec fn Baskets.find(self, seat: Int, id: Int) -> Tombstone? {
  if 0 <= seat < @baskets.size { @baskets[seat].tombstones.value_of(id) } else { none }
}

pub spec fn Baskets.has(self, seat: Int, id: Int) -> Bool { @find(seat, id) is not none }

// The blocks that a student's tombstones hold, counted afresh.
pub spec fn Baskets.weight(self, seat: Int) -> Int {
  if not 0 <= seat < @baskets.size { return 0 }
  @baskets[seat].tombstones.entries().sum(entry => entry.value.blocks)
}

pub spec fn Baskets.differs_only_at(self, before: Baskets, seat: Int, id: Int) -> Bool {
  every other_seat: Size {
    every other_id: LossId {
      (other_seat == seat and other_id == id)
        or @find(other_seat, other_id) == before.find(other_seat, other_id)
    }
  }
}

pub spec fn Baskets.has_all_of(self, before: Baskets) -> Bool {
  every seat: Size {
    every id: LossId {
      if before.has(seat, id) { @find(seat, id) == before.find(seat, id) }
    }
  }
}
