// The simulated disk, and its allocator.
//
// As in FAT, a table links each block to the next one of its file, and the free blocks form one
// more chain. So any free block can be used, however scattered they are, and a file of any size is
// freed in constant time.

// Blocks are numbered by u32s, and the number after the last one ends the first free chain.
pub const max_block_count = 0xffff_ffff

// No list can be longer than this.
pub const max_disk_size = 1 << 48

// Where some bytes are stored. If there are none, then `first` and `last` mean nothing.
pub type Chain { first: u32, last: u32, pub readonly size: Size }

// `free` has the free blocks in order, and `stored` has each chain in use, by its first block.
pub type BlockStore {
  bytes: List<u8>,
  next: List<u32>,
  first_free: u32,
  pub readonly block_size: Size,
  pub readonly block_count: Size,
  pub readonly free_count: Size,
  free: ProofOnly<List<u32>>,
  stored: ProofOnly<SpecMap<u32, Stored>>,
} where block_size >= 1
  claim @block_count <= max_block_count and @block_count * @block_size <= max_disk_size
  claim @next.size == @block_count and @bytes.size == @block_count * @block_size
  claim @free.size == @free_count <= @block_count and is_linked(@next, @first_free, @free)
  claim every first, file in @stored {
    file.chain.first == first
      and is_laid_out(@next, @block_size, file)
      and is_written(@bytes, @block_size, file.blocks, file.contents)
  }
  // No block is both free and in use, or in two chains.
  claim every _, file in @stored { are_apart(file.blocks, @free) }
  claim every first, file in @stored {
    every other_first, other in @stored {
      first == other_first or are_apart(file.blocks, other.blocks)
    }
  }

// Proof-only fields can't be compared as a program runs, so this leaves them out.
pub BlockStore is Equal {
  fn equals(self, other: Self) -> Bool {
    @bytes == other.bytes
      and @next == other.next
      and (@first_free, @free_count, @block_size)
        == (other.first_free, other.free_count, other.block_size)
  }
}

// Returns none if no disk can have that shape.
pub fn BlockStore.new(block_count: Int, block_size: Int) -> BlockStore? {
  claim never panics
  claim if result is some(disk) {
    disk.free_count == disk.block_count == block_count and disk.block_size == block_size
  }

  if not (0 <= block_count <= max_block_count and 1 <= block_size <= max_disk_size) { return none }
  if block_count > max_disk_size / block_size { return none }

  BlockStore {
    bytes: List.filled(block_count * block_size, u8(0)),
    next: List.filled_by(block_count, block => u32(block + 1)),
    first_free: 0,
    block_size,
    block_count,
    free_count: block_count,
    free: proof_only(range_list(0, block_count).map(block => u32.wrap(block))),
    stored: proof_only(SpecMap<u32, Stored>()),
  }
}

pub fn BlockStore.blocks_for(self, size: Size) -> Size { size.ceil_div(@block_size) }

// Copies the contents into free blocks. Those are already linked, so the chain is just cut off the
// front of the free one.
pub fn BlockStore.store(edit self, contents: [u8]) -> Chain {
  require @blocks_for(contents.size) <= @free_count
  claim never panics
  claim @contents_of(result) == contents and result.size == contents.size
  claim every other: Chain {
    if (old self).contents_of(other) is some(kept) {
      @contents_of(other) == kept and not result.overlaps(other)
    }
  }

  claim @free_count == old @free_count - @blocks_for(contents.size)
  claim @block_size == old @block_size and @block_count == old @block_count

  count = @blocks_for(contents.size)
  first = @first_free
  var last = first
  for done in 0..count {
    invariant @bytes.size == old @bytes.size
    invariant done == @free.size or @first_free == @free[done]
    invariant done == 0 or last == @free[done - 1]
    invariant is_written(@bytes, @block_size, @free[..done], contents)
    invariant every _, file in @stored {
      is_written(@bytes, @block_size, file.blocks, file.contents)
    }

    start = done * @block_size
    piece = contents[start..min(start + @block_size, contents.size)]
    prove piece == piece_of(contents, @block_size, done) by {
      unfold piece_of(contents, @block_size, done)
    }

    last = @first_free
    write_block(edit @bytes, @block_size, last, piece)
    @first_free = @next[last]
  }

  chain = Chain { first, last, size: contents.size }
  @stored = proof_only(
    if count == 0 {
      @stored
    } else {
      @stored.with_entry(first, Stored { chain, blocks: @free[..count], contents })
    }
  )
  @free = proof_only(@free[count..])
  @free_count -= count
  chain
}

fn write_block(edit bytes: List<u8>, block_size: Size, block: u32, piece: [u8]) {
  proved require piece.size <= block_size and (block + 1) * block_size <= bytes.size
  claim never panics
  claim bytes.size == old bytes.size and block_has(bytes, block_size, block, piece)
  claim every other: u32 {
    every kept: List<u8> {
      if other != block and block_has(old bytes, block_size, other, kept) {
        block_has(bytes, block_size, other, kept)
      }
    }
  }

  start = Int(block) * block_size
  bytes[start..start + piece.size].copy_from(piece)
}

internal fn BlockStore.load(self, chain: Chain) -> List<u8> {
  proved require @contents_of(chain) is not none
  claim never panics
  claim @contents_of(chain) == result

  spec file = @stored.get(chain.first) else Stored { chain, blocks: [], contents: [] }
  spec var done = 0
  var contents = List<u8>(), block = chain.first
  contents.reserve_exact(chain.size)
  while contents.size < chain.size {
    invariant 0 <= done and contents.size == min(done * @block_size, chain.size)
    invariant chain.size == 0 or contents == file.contents[..contents.size]
    invariant contents.size == chain.size
      or (done < file.blocks.size and block == file.blocks[done])

    start = Int(block) * @block_size
    contents.extend(@bytes[start..start + min(@block_size, chain.size - contents.size)])
    block = @next[block]
    spec done += 1
  }

  contents
}

// Whether a chain has just these contents. They're compared where they lie, with no copy.
internal fn BlockStore.holds(self, chain: Chain, contents: [u8]) -> Bool {
  proved require @contents_of(chain) is not none
  claim never panics
  claim result == (@contents_of(chain) == contents)

  if chain.size != contents.size { return false }
  spec file = @stored.get(chain.first) else Stored { chain, blocks: [], contents: [] }
  spec var done = 0
  var at = 0, block = chain.first
  while at < chain.size {
    invariant 0 <= done and at == min(done * @block_size, chain.size)
    invariant chain.size == 0 or contents[..at] == file.contents[..at]
    invariant at == chain.size or (done < file.blocks.size and block == file.blocks[done])

    start = Int(block) * @block_size
    size = min(@block_size, chain.size - at)
    if @bytes[start..start + size] != contents[at..at + size] { return false }
    at += size
    block = @next[block]
    spec done += 1
  }

  true
}

// Frees a chain's blocks, and no others.
internal fn BlockStore.release(edit self, chain: Chain) {
  proved require @contents_of(chain) is not none
  claim never panics
  claim every other: Chain {
    if (old self).contents_of(other) is some(kept) and not chain.overlaps(other) {
      @contents_of(other) == kept
    }
  }

  claim @free_count == old @free_count + @blocks_for(chain.size)
  claim @block_size == old @block_size and @block_count == old @block_count

  if chain.size == 0 { return }
  spec freed = @stored[chain.first].blocks
  prove freed.size == chain.size.ceil_div(@block_size)
  proof pigeonhole_in_range(freed + @free, block => block, 0, @block_count)
  @next[chain.last] = @first_free
  @first_free = chain.first
  @free_count += chain.size.ceil_div(@block_size)
  @free = proof_only(freed + @free)
  @stored = proof_only(@stored.without(chain.first))
}

// The rest is only for the proofs.

spec data Stored { chain: Chain, blocks: List<u32>, contents: List<u8> }

// What was stored in a chain, or none if it has been released.
pub spec fn BlockStore.contents_of(self, chain: Chain) -> [u8]? {
  if chain.size == 0 { return [] }
  if @stored.get(chain.first) is some(file) and file.chain == chain { file.contents } else { none }
}

// Two chains that are in use only have a block in common if they're the same one.
pub spec fn Chain.overlaps(self, other: Chain) -> Bool { @size > 0 and self == other }

// Following the table from `first` visits these blocks, and none of them twice.
spec fn is_linked(next: [u32], first: u32, blocks: [u32]) -> Bool {
  (blocks.is_empty() or blocks[0] == first)
    and (every block in blocks { block < next.size })
    and (every i in 1..blocks.size { next[blocks[i - 1]] == blocks[i] })
    and every j in 0..blocks.size {
      every i in 0..j { blocks[i] != blocks[j] }
    }
}

spec fn is_laid_out(next: [u32], block_size: Int, file: Stored) -> Bool {
  is_linked(next, file.chain.first, file.blocks)
    and file.blocks.size > 0
    and file.blocks[file.blocks.size - 1] == file.chain.last
    and file.contents.size == file.chain.size > 0
    and (file.blocks.size - 1) * block_size < file.chain.size <= file.blocks.size * block_size
}

spec fn is_written(bytes: [u8], block_size: Int, blocks: [u32], contents: [u8]) -> Bool {
  every i, block in blocks {
    block_has(bytes, block_size, block, piece_of(contents, block_size, i))
  }
}

spec fn block_has(bytes: [u8], block_size: Int, block: Int, piece: [u8]) -> Bool {
  opaque
  piece.size <= block_size and appears_at(bytes, piece, block * block_size)
}

spec fn piece_of(contents: [u8], block_size: Int, index: Int) -> [u8] {
  opaque
  start = index * block_size
  if block_size > 0 and 0 <= start <= contents.size {
    contents[start..min(start + block_size, contents.size)]
  } else {
    []
  }
}

spec fn are_apart(blocks: [u32], others: [u32]) -> Bool {
  every block in blocks {
    every other in others { block != other }
  }
}
