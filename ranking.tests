type Step = add_seat | update(u8, u8, u8)

expect Ranking.new().leader() is none

test "the leader is the one that a search of the whole class finds" (seats: u8, steps: List<Step>) {
  var ranking = Ranking.new(), plain = List<Standing>()
  for step in List.filled(Int(seats) % 20 + 1, Step.add_seat) + steps {
    match step {
      :add_seat => {
        ranking.add_seat()
        plain.push(Standing { seat: plain.size })
      }
      :update(pick, blocks, oldest) => {
        standing = Standing { seat: Int(pick) % plain.size, blocks: blocks % 4, oldest }
        ranking.update(standing)
        plain[standing.seat] = standing
      }
    }

    leader = ranking.leader() else panic("there's a seat")
    expect plain[leader.seat] == leader
    expect plain.all(other => (-leader.blocks, leader.oldest) <= (-other.blocks, other.oldest))
  }
}
