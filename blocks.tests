import random

fn new_store(block_count: Int, block_size: Int) -> BlockStore {
  BlockStore.new(block_count, block_size) else panic("the shape is valid")
}

test "a shape that no disk can have is refused" {
  (block_count, block_size) = each((-1, 4), (4, 0), (1 << 32, 1), (1 << 31, 1 << 40))
  expect BlockStore.new(block_count, block_size) is none
}

test "contents take whole blocks, and load without the padding" {
  (size, blocks) = each((0, 0), (1, 1), (4, 1), (5, 2), (12, 3))
  var disk = new_store(3, 4)
  contents = List.filled_by(size, at => u8(at + 1))
  chain = disk.store(contents)
  expect disk.load(chain) == contents and disk.free_count == 3 - blocks
}

test "scattered free blocks hold one large file" {
  var disk = new_store(3, 2)
  left = disk.store("aa")
  middle = disk.store("bb")
  right = disk.store("cc")
  disk.release(left)
  disk.release(right)
  large = disk.store("wxyz")
  expect disk.load(large) == "wxyz".bytes and disk.load(middle) == "bb".bytes
}

test "a chain holds its own contents, and none that differ by a byte" {
  var disk = new_store(3, 4)
  contents = List.filled_by(each(0, 1, 4, 5, 12), at => u8(at + 1))
  chain = disk.store(contents)
  expect disk.holds(chain, contents) and not disk.holds(chain, contents + [0])
  for at in 0..contents.size {
    var changed = copy contents
    changed[at] = 0
    expect not disk.holds(chain, changed) and not disk.holds(chain, contents[..at])
  }
}

type Step = store(u8) | release(u8)

test "no chain disturbs another, and no block is lost" (steps: List<Step>, seed: u32) {
  var disk = new_store(16, 3), rng = random.new(seed), stored = List<(Chain, List<u8>)>()
  for step in steps {
    match step {
      :store(size) => {
        contents = rng.bytes(size % 20)
        if contents.size <= disk.free_count * 3 { stored.push((disk.store(contents), contents)) }
      }
      :release(pick) => if not stored.is_empty() {
        disk.release(stored.remove(Int(pick) % stored.size).0)
      }
    }

    expect stored.all(((chain, contents)) => disk.load(chain) == contents)
    expect disk.free_count == 16 - stored.sum(((_, contents)) => (contents.size + 2) / 3)
  }

  for (chain, _) in stored { disk.release(chain) }
  everything = rng.bytes(48)
  chain = disk.store(everything)
  expect disk.load(chain) == everything
}
