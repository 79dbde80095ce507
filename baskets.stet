// Each student's tombstones. A student is known here by their seat, which counts from 0.
import sorted { SortedMap }
import ./ranking { Ranking, Standing }
import ./tree { NodeId }

pub type Cause = deleted | replaced

// The discarded node still has its name, its link to its parent folder, and its blocks.
pub data Tombstone { node: NodeId, blocks: Size, cause: Cause, when: Moment }

// Tombstones are numbered across the whole class in the order that they're made, and a number is
// never used again. So a lower number is older, whatever the caller's clock says.
pub type LossId = Int

type Basket { tombstones: SortedMap<LossId, Tombstone>, blocks: Size }

pub type Baskets {
  baskets: List<Basket>,
  ranking: Ranking,
  last_id: LossId,
  pub readonly blocks: Size,
}

pub fn Baskets.new() -> Baskets {
  Baskets { baskets: [], ranking: Ranking.new(), last_id: 0, blocks: 0 }
}

pub fn Baskets.add_seat(edit self) {
  @baskets.push(Basket { tombstones: SortedMap.new(), blocks: 0 })
  @ranking.add_seat()
}

pub fn Baskets.blocks_of(self, seat: Size) -> Size { @baskets[seat].blocks }

pub fn Baskets.tombstones(self, seat: Size) -> read SortedMap<LossId, Tombstone> {
  @baskets[seat].tombstones
}

pub fn Baskets.add(edit self, seat: Size, tombstone: Tombstone) -> LossId {
  @last_id += 1
  edit basket = @baskets[seat]
  _ = basket.tombstones.put(@last_id, tombstone)
  basket.blocks += tombstone.blocks
  @blocks += tombstone.blocks
  @ranking.update(standing_of(seat, @baskets[seat]))
  @last_id
}

// Returns none, and changes nothing, if this student has no such tombstone.
pub fn Baskets.remove(edit self, seat: Size, id: LossId) -> Tombstone? {
  edit basket = @baskets[seat]
  tombstone = try basket.tombstones.remove(id)
  basket.blocks -= tombstone.blocks
  @blocks -= tombstone.blocks
  @ranking.update(standing_of(seat, @baskets[seat]))
  tombstone
}

fn standing_of(seat: Size, basket: Basket) -> Standing {
  Standing { seat, blocks: basket.blocks, oldest: basket.tombstones.first()?.key else 0 }
}

pub data Victim { seat: Size, id: LossId, tombstone: Tombstone }

// Removes the oldest tombstone of the student whose tombstones hold the most blocks.
pub fn Baskets.remove_victim(edit self) -> Victim {
  require @blocks > 0

  leader = @ranking.leader() else panic("the blocks are in somebody's basket")
  tombstone = @remove(leader.seat, leader.oldest) else panic("the leader's basket isn't empty")
  Victim { seat: leader.seat, id: leader.oldest, tombstone }
}
