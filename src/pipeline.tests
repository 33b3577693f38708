import sim
import system { FakeDisk }
import ./results
import ./samples { Format }
import ./sweep { Layout }
import ./tiff
import ./timing { Timing }

with Fs, Disk, FileInfo, FileControl = FakeDisk.new()

// Straightens ten frames of one pixel each, and syncs after every two.
fn run_with_syncs() {
  layout = Layout(:sine, 2, 1, 1.0)
  source = Recording.open("in", Format {}, Timing { line_length: 2, rows: 1 })
  stack = tiff.Stack { width: 1, height: 1, pages: 10, pixel_bytes: 2, is_signed: false }
  straightener = Straightener(layout, Format {}, :mean)
  _ = results.write("out", stack, 1, sync_bytes: 4, (edit output) => {
    straighten(source, straightener, :fixed(0), output)
  })
}

test "with cores writing and another syncing, a stack is whole or else missing" {
  Fs.files["in"] = List.filled_by(40, i => if i % 2 == 0 { u8(i / 4) } else { 0 })
  var succeeded = false
  simulate(() => {
    run_with_syncs() catch _ { return }
    succeeded = true
  })

  expect Fs.files.has("out/channel-1.tif") or not succeeded
  if Fs.files.get("out/channel-1.tif") is some(file) {
    for page in 0..10 { expect file.load_le16(8 + 140 * page + 138) == u16(page) }
  }
}
