import codec

test "a small stack is a classic TIFF, whose pages are chained" {
  stack = Stack { width: 3, height: 2, pages: 2, pixel_bytes: 2, is_signed: false }
  expect codec.hex(stack.header()) == "49492a0008000000"
  expect codec.hex(stack.directory(0))
    == [
      "0b00",
      "000104000100000003000000",
      "010104000100000002000000",
      "020103000100000010000000",
      "030103000100000001000000",
      "060103000100000001000000",
      "110104000100000092000000",
      "150103000100000001000000",
      "160104000100000002000000",
      "17010400010000000c000000",
      "280103000100000001000000",
      "530103000100000001000000",
      "9e000000",
    ].join("")
  expect stack.directory(1).ends_with([0, 0, 0, 0])
}

test "a stack becomes a BigTIFF just when its size needs more than 32 bits" {
  fits = Stack { width: 2_147_483_574, height: 1, pages: 1, pixel_bytes: 2, is_signed: false }
  expect fits.directory_start(1) == (1 << 32) - 2
  expect fits.header()[2] == 42
  expect Stack { ..fits, width: fits.width + 1 }.header()[2] == 43
}

test "a BigTIFF's offsets reach past 4 GiB" {
  stack = Stack { width: 512, height: 512, pages: 9000, pixel_bytes: 4, is_signed: true }
  expect codec.hex(stack.header()) == "49492b00080000001000000000000000"
  directory = stack.directory(8000)
  start = 16 + 8000 * (236 + (1 << 20))
  expect stack.directory_start(8000) == start
  expect codec.hex(directory[108..120]) == "110110000100000000000000"
  expect Int(directory.load_le64(120)) == start + 236
  expect Int(directory.load_le64(228)) == start + 236 + (1 << 20)
}

test "the parts of a file meet, with no gap or overlap" (width: u16, height: u16, page: u8) {
  stack = Stack { width, height, pages: 256, pixel_bytes: 2, is_signed: false }
  expect stack.header().size == stack.directory_start(0)
  expect stack.directory_start(page) + stack.directory(page).size == stack.pixels_start(page)
  expect stack.pixels_start(page) + 2 * Int(width) * Int(height)
    == stack.directory_start(Int(page) + 1)
}
