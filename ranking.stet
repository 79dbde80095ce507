// Finds the student who is next to lose an item, without looking at the whole class.
//
// The seats form a tournament, laid out as a binary heap is: seat n is above seats 2n + 1 and
// 2n + 2. Each seat records the leader among itself and those below it, so a change only has to be
// replayed from its own seat up to seat 0.

// `blocks` is what a student's discarded work occupies, and `oldest` is the number of its oldest
// item.
pub data Standing { seat: Size, blocks: Size = 0, oldest: Int = 0 }

pub type Ranking { pub readonly standings: List<Standing>, leaders: List<Standing> }

pub fn Ranking.new() -> Ranking { Ranking { standings: [], leaders: [] } }

pub fn Ranking.add_seat(edit self) {
  standing = Standing { seat: @standings.size }
  @standings.push(standing)
  @leaders.push(standing)
  replay(@standings, edit @leaders, standing.seat)
}

pub fn Ranking.update(edit self, standing: Standing) {
  @standings[standing.seat] = standing
  replay(@standings, edit @leaders, standing.seat)
}

// Returns the standing with the most blocks, and of those, the one with the oldest item.
pub fn Ranking.leader(self) -> Standing? { @leaders.first() }

fn replay(standings: [Standing], edit leaders: [Standing], changed: Size) {
  var seat = changed
  loop {
    leaders[seat] = winner_at(standings, leaders, seat)
    if seat == 0 { return }
    seat = (seat - 1) / 2
  }
}

fn winner_at(standings: [Standing], leaders: [Standing], seat: Size) -> Standing {
  var winner = standings[seat]
  if leaders.get(2 * seat + 1) is some(left) and is_ahead(left, winner) { winner = left }
  if leaders.get(2 * seat + 2) is some(right) and is_ahead(right, winner) { winner = right }
  winner
}

fn is_ahead(a: Standing, b: Standing) -> Bool {
  a.blocks > b.blocks or (a.blocks == b.blocks and a.oldest < b.oldest)
}
