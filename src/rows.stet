// A long list that can gain or lose an item anywhere. It's kept in blocks, so that a change moves
// only one block's items, where a List would move all that come after it.
must only panic explicitly

pub type Rows<T: Plain> {
  // What it holds, for claims.
  pub readonly items: ProofOnly<List<T>> = proof_only([]),
  pub readonly size: Size = 0,
  // A block that grows past this is split in two.
  max_block_size: Size,
  blocks: List<List<T>> = [[]],
  // The position of each block's first item.
  starts: List<Size> = [0],
}
  claim @size == @items.size
  claim @starts.size == @blocks.size and @starts.size > 0 and @starts[0] == 0
  // Each block ends where the next starts.
  claim every b in 0..@blocks.size {
    @starts[b] + @blocks[b].size == (@starts.get(b + 1) else @size)
  }
  claim every b in 0..@blocks.size {
    @starts[b] + @blocks[b].size <= @size
      and every a in 0..b { @starts[a] + @blocks[a].size <= @starts[b] }
  }
  claim every b in 0..@blocks.size {
    every i in 0..@blocks[b].size { identical(@blocks[b][i], @items[@starts[b] + i]) }
  }

pub fn Rows.new<T: Plain>(max_block_size: Size = 1024) -> Rows<T> {
  claim result.size == 0

  Rows { max_block_size }
}

pub fn Rows.at(self, position: Size) -> T {
  require position < @size
  claim identical(result, @items[position])

  block = @block_at(position)
  @blocks[block][position - @starts[block]]
}

pub fn Rows.insert(edit self, position: Size, item: T) {
  require position <= @size
  claim identical(@items, (old @items)[..position] + [item] + (old @items)[position..])

  @insert_in_block(position, item)
  block = @block_at(position)
  if @blocks[block].size > @max_block_size { @split(block) }
}

fn Rows.insert_in_block(edit self, position: Size, item: T) {
  require position <= @size
  claim identical(@items, (old @items)[..position] + [item] + (old @items)[position..])

  block = @block_at(position)
  @blocks[block].insert(position - @starts[block], item)
  for edit start in @starts[block + 1..] { start += 1 }
  @size += 1
  @items = proof_only(@items[..position] + [item] + @items[position..])
}

pub fn Rows.remove(edit self, position: Size) {
  require position < @size
  claim identical(@items, (old @items).without(position))

  block = @block_at(position)
  @blocks[block].remove(position - @starts[block])
  for edit start in @starts[block + 1..] { start -= 1 }
  @size -= 1
  @items = proof_only(@items.without(position))
}

// Returns the last block that starts by this position. Removals can leave others empty.
fn Rows.block_at(self, position: Size) -> Size {
  claim result < @blocks.size and @starts[result] <= position
  claim result + 1 == @blocks.size or position < @starts[result + 1]

  @starts.partition_point(start => start <= position) - 1
}

fn Rows.split(edit self, block: Size) {
  require block < @blocks.size
  claim identical(@items, old @items)

  half = @blocks[block].size / 2
  later = @blocks[block].split_off(half)
  @blocks.insert(block + 1, later)
  @starts.insert(block + 1, @starts[block] + half)
}
