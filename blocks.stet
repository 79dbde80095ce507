// The simulated disk, and its allocator.
//
// As in FAT, a table links each block to the next one of its file, and the free blocks form one
// more chain. So any free block can be used, however scattered they are, and a file of any size is
// freed in constant time.

// Blocks are numbered by u32s, and the number after the last one ends the first free chain.
pub const max_block_count = 0xffff_ffff

// No list can be longer than this.
const max_disk_size = 1 << 48

// Where some bytes are stored. If there are none, then `first` and `last` mean nothing.
pub type Chain { first: u32, last: u32, pub readonly size: Size }

pub type BlockStore {
  bytes: List<u8>,
  next: List<u32>,
  first_free: u32,
  pub readonly block_size: Size,
  pub readonly block_count: Size,
  pub readonly free_count: Size,
} where block_size >= 1

// Returns none if no disk can have that shape.
pub fn BlockStore.new(block_count: Int, block_size: Int) -> BlockStore? {
  if not (0 <= block_count <= max_block_count and 1 <= block_size <= max_disk_size) { return none }
  if block_count > max_disk_size / block_size { return none }

  BlockStore {
    bytes: List.filled(block_count * block_size, u8(0)),
    next: List.filled_by(block_count, block => u32(block + 1)),
    first_free: 0,
    block_size,
    block_count,
    free_count: block_count,
  }
}

pub fn BlockStore.blocks_for(self, size: Size) -> Size { size.ceil_div(@block_size) }

// Copies the contents into free blocks. Those are already linked, so the chain is just cut off the
// front of the free one.
pub fn BlockStore.store(edit self, contents: [u8]) -> Chain {
  require @blocks_for(contents.size) <= @free_count

  first = @first_free
  var last = first
  for piece in contents.chunks(@block_size) {
    last = @first_free
    start = Int(last) * @block_size
    @bytes[start..start + piece.size].copy_from(piece)
    @first_free = @next[last]
  }

  @free_count -= @blocks_for(contents.size)
  Chain { first, last, size: contents.size }
}

pub fn BlockStore.load(self, chain: Chain) -> List<u8> {
  var contents = List<u8>(), block = chain.first
  contents.reserve_exact(chain.size)
  while contents.size < chain.size {
    start = Int(block) * @block_size
    contents.extend(@bytes[start..start + min(@block_size, chain.size - contents.size)])
    block = @next[block]
  }

  contents
}

// Frees a chain's blocks. The chain mustn't be loaded or released after this.
pub fn BlockStore.release(edit self, chain: Chain) {
  if chain.size == 0 { return }
  @next[chain.last] = @first_free
  @first_free = chain.first
  @free_count += @blocks_for(chain.size)
}
