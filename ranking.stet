// Finds the student who is next to lose an item, without looking at the whole class.
//
// The seats form a tournament, laid out as a binary heap is: seat n is above seats 2n + 1 and
// 2n + 2. Each seat records the leader among itself and those below it, so a change only has to be
// replayed from its own seat up to seat 0.

// `blocks` is what a student's discarded work occupies, and `oldest` is the number of its oldest
// item.
pub data Standing { seat: Size, blocks: Size = 0, oldest: Int = 0 }

pub type Ranking { pub readonly standings: List<Standing>, leaders: List<Standing> }
  claim @leaders.size == @standings.size
  claim every seat in 0..@standings.size { is_settled(@standings, @leaders, seat) }

pub fn Ranking.new() -> Ranking {
  claim result.standings.is_empty()

  Ranking { standings: [], leaders: [] }
}

pub fn Ranking.add_seat(edit self) {
  claim @standings == old @standings + [Standing { seat: old @standings.size }]

  standing = Standing { seat: @standings.size }
  @standings.push(standing)
  @leaders.push(standing)
  replay(@standings, edit @leaders, standing.seat)
}

internal fn Ranking.update(edit self, standing: Standing) {
  proved require standing.seat < @standings.size
  claim never panics
  claim @standings.size == old @standings.size and @standings[standing.seat] == standing
  claim every seat in 0..@standings.size {
    seat == standing.seat or @standings[seat] == (old @standings)[seat]
  }

  @standings[standing.seat] = standing
  replay(@standings, edit @leaders, standing.seat)
}

// Returns the standing with the most blocks, and of those, the one with the oldest item.
pub fn Ranking.leader(self) -> Standing? {
  claim (result is none) == @standings.is_empty()
  claim if result is some(leader) { @standings.has(leader) }
  claim if result is some(leader) {
    every other in @standings { is_not_behind(leader, other) }
  }

  prove every seat in 0..@standings.size { is_not_behind(@leaders[0], @standings[seat]) } by {
    top_leads(@standings, @leaders, seat)
  }

  prove if @standings.size > 0 { @standings.has(@leaders[0]) } by {
    leader_is_seated(@standings, @leaders, 0)
  }

  @leaders.first()
}

fn replay(standings: [Standing], edit leaders: [Standing], changed: Size) {
  proved require leaders.size == standings.size and changed < standings.size
  proved require every other in 0..standings.size {
    other == changed or other == (changed - 1) / 2 or is_settled(standings, leaders, other)
  }

  claim leaders.size == standings.size
  claim every other in 0..standings.size { is_settled(standings, leaders, other) }

  var seat = changed
  loop {
    invariant every other in 0..standings.size {
      other == seat or other == (seat - 1) / 2 or is_settled(standings, leaders, other)
    }

    leaders[seat] = winner_at(standings, leaders, seat)
    if seat == 0 { return }
    seat = (seat - 1) / 2
  }
}

fn winner_at(standings: [Standing], leaders: [Standing], seat: Size) -> Standing {
  var winner = standings[seat]
  if leaders.get(2 * seat + 1) is some(left) and is_ahead(left, winner) { winner = left }
  if leaders.get(2 * seat + 2) is some(right) and is_ahead(right, winner) { winner = right }
  winner
}

fn is_ahead(a: Standing, b: Standing) -> Bool {
  a.blocks > b.blocks or (a.blocks == b.blocks and a.oldest < b.oldest)
}

// The rest is only for the proofs.

pub spec fn is_not_behind(a: Standing, b: Standing) -> Bool {
  a.blocks >= b.blocks and if a.blocks == b.blocks { a.oldest <= b.oldest }
}

// A seat's leader is one of its three contenders, and is behind none of them.
spec fn is_settled(standings: [Standing], leaders: [Standing], seat: Int) -> Bool {
  if not (0 <= seat < standings.size and leaders.size == standings.size) { return false }
  leader = leaders[seat]
  left = 2 * seat + 1
  right = 2 * seat + 2
  is_not_behind(leader, standings[seat])
    and (left >= leaders.size or is_not_behind(leader, leaders[left]))
    and (right >= leaders.size or is_not_behind(leader, leaders[right]))
    and (leader == standings[seat]
      or (left < leaders.size and leader == leaders[left])
      or (right < leaders.size and leader == leaders[right]))
}

proof fn top_leads(standings: [Standing], leaders: [Standing], seat: Int) {
  require leaders.size == standings.size, 0 <= seat < standings.size
  require every other in 0..standings.size { is_settled(standings, leaders, other) }
  claim is_not_behind(leaders[0], leaders[seat]) and is_not_behind(leaders[0], standings[seat])

  if seat > 0 { top_leads(standings, leaders, (seat - 1) / 2) }
}

proof fn leader_is_seated(standings: [Standing], leaders: [Standing], seat: Int) {
  require leaders.size == standings.size, 0 <= seat < standings.size
  require every other in 0..standings.size { is_settled(standings, leaders, other) }
  decreases standings.size - seat
  claim standings.has(leaders[seat])

  if 2 * seat + 1 < standings.size { leader_is_seated(standings, leaders, 2 * seat + 1) }
  if 2 * seat + 2 < standings.size { leader_is_seated(standings, leaders, 2 * seat + 2) }
}
