import ../asteroid_index { Options, create, open }
import ../flash { Flash }
import ../simulated_flash { Chip }
import ./helpers/model { Model, apply, changes_for, everything, tiny_blocks }

const geometry = tiny_blocks(100)

with Flash = Chip.new(geometry)

// Leaves older checkpoints on the flash too, for a careless recovery to fall back on.
fn write_index() -> Model {
  var index = create(Options { cache_nodes: 3, checkpoint_every: 100 }), model = Model {}
  for change in changes_for(:scattered, 450, 1) {
    apply(edit index, change)
    model.apply(change)
  }

  index.checkpoint()
  model
}

test "a flipped bit anywhere is either harmless or reported" {
  set_time_limit(120s)
  model = write_index()
  var reports = 0
  for block in 0..geometry.blocks {
    for bit in block..8 * geometry.block_size() by 199 {
      Flash.flip_bit(block, bit)
      {
        var index = open()
        found = everything(edit index)
        expect found == model.entries
      } catch e {
        expect e == :damaged(block)
        reports += 1
      }

      Flash.flip_bit(block, bit)
    }
  }

  expect reports > 100
}
