const geometry = Geometry { blocks: 8, page_size: 128, pages_per_block: 4 }

fn page_of(byte: u8) -> List<u8> { List.filled(128, byte) }

fn contents(edit chip: Chip, block: Size) -> List<u8> {
  var out = List.filled(512, u8(1))
  with Flash = edit chip { Flash.read(block, 0, edit out) }
  out
}

test "pages read back as they were programmed, and the rest as erased" {
  var chip = Chip.new(geometry)
  with Flash = edit chip {
    Flash.program(2, 0, page_of(7))
    Flash.program(2, 2, page_of(9))
  }

  expect contents(edit chip, 2) == page_of(7) + page_of(erased) + page_of(9) + page_of(erased)
  expect contents(edit chip, 3).all(byte => byte == erased)
  expect chip.bytes_programmed == 256
}

test "an erase blanks a block and wears it" {
  var chip = Chip.new(geometry)
  with Flash = edit chip {
    Flash.program(1, 3, page_of(7))
    Flash.erase(1)
    Flash.program(1, 0, page_of(8))
  }

  expect contents(edit chip, 1) == page_of(8) + page_of(erased).repeat(3)
  expect chip.erase_counts() == [0, 1, 0, 0, 0, 0, 0, 0]
}

// Whether a page of zeros was programmed this far.
fn is_torn(page: [u8], tear: Tear) -> Bool {
  match tear {
    :not_begun => page == page_of(erased)
    :scrambled => page.count(byte => byte != 0 and byte != erased) > 100
    :half_done => page == page_of(0)[..64] + page_of(erased)[64..]
    :finished => page == page_of(0)
  }
}

test "a power cut tears one program, and nothing works until the power is back" {
  tear = each(Tear.all)
  var chip = Chip.new(geometry), out = [u8(0)]
  chip.cut_power(1, tear)
  with Flash = edit chip {
    Flash.program(0, 0, page_of(7))
    expect Flash.program(0, 1, page_of(0)) fails Fault {}
    expect Flash.erase(0) fails Fault {}
    expect Flash.read(0, 0, edit out) fails Fault {}
  }

  chip.restore_power()
  bytes = contents(edit chip, 0)
  expect bytes[..128] == page_of(7) and is_torn(bytes[128..256], tear)
}

test "a torn erase leaves some of the block's old bytes" {
  var chip = Chip.new(geometry)
  chip.cut_power(4, :half_done)
  with Flash = edit chip {
    for page in 0..4 { Flash.program(0, page, page_of(7)) }
    expect Flash.erase(0) fails Fault {}
  }

  chip.restore_power()
  expect contents(edit chip, 0) == page_of(erased).repeat(2) + page_of(7).repeat(2)
}

test "a flipped bit changes nothing else" {
  var chip = Chip.new(geometry)
  chip.flip_bit(5, 8 * 128 + 1)
  expect contents(edit chip, 5) == page_of(erased) + [0xfd] + List.filled(383, erased)
}

test "a block that goes bad tears one write and fails the later ones, which are counted" {
  tear = each(Tear.all)
  var chip = Chip.new(geometry)
  chip.make_bad(2, after_writes: 2, tear)
  with Flash = edit chip {
    Flash.erase(2)
    Flash.erase(3)
    Flash.program(2, 0, page_of(7))
    expect Flash.program(2, 1, page_of(0)) fails BadBlock {}
    expect Flash.erase(2) fails BadBlock {}
    expect Flash.program(2, 0, page_of(0)) fails BadBlock {}
    Flash.program(3, 0, page_of(7))
  }

  bytes = contents(edit chip, 2)
  expect bytes[..128] == page_of(7) and is_torn(bytes[128..256], tear)
  expect chip.erase_counts() == [0, 0, 2, 1, 0, 0, 0, 0] and chip.bytes_programmed == 4 * 128
}

test "a power cut hides that a block is bad, until the power is back" {
  var chip = Chip.new(geometry)
  chip.make_bad(2)
  chip.cut_power(0)
  with Flash = edit chip { expect Flash.erase(2) fails Fault {} }
  chip.restore_power()
  with Flash = edit chip { expect Flash.erase(2) fails BadBlock {} }
}

test "an unreadable block fails every read, and no other does" {
  var chip = Chip.new(geometry)
  chip.make_unreadable(2)
  for _ in 0..2 { expect contents(edit chip, 2) fails Fault {} }
  expect contents(edit chip, 3).all(byte => byte == erased)
}
