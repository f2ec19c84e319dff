type Change = insert(u8) | remove(u8)

// These are small, so that blocks often split and empty.
type BlockSize = Int where 1 <= it <= 4

test "rows hold what a plain list does" (max_block_size: BlockSize, changes: List<Change>) {
  var rows = Rows.new<Int>(max_block_size), model = List<Int>()
  for item, change in changes {
    match change {
      :insert(choice) => {
        position = Int(choice) % (model.size + 1)
        rows.insert(position, item)
        model.insert(position, item)
      }
      :remove(choice) => if not model.is_empty() {
        position = Int(choice) % model.size
        rows.remove(position)
        model.remove(position)
      }
    }

    expect List.filled_by(rows.size, position => rows.at(position)) == model
    expect rows.blocks.all(block => block.size <= max_block_size)
  }
}
