import cores
import sim
import system { FakeDisk }

with Fs, Disk, FileInfo, FileControl = FakeDisk.new()

const stack = tiff.Stack { width: 3, height: 1, pages: 3, pixel_bytes: 2, is_signed: false }

fn picture(frame: Size, channel: Size, draft: Size) -> List<u8> {
  List.filled(6, u8(100 * draft + 10 * frame + channel + 1))
}

test "cores that write pages at once, and write some again, leave just the last of each" {
  simulate(only: [], () => {
    write("out", stack, 2, (edit output) => {
      cores.each(3, frame => {
        for draft in frame % 2..2 {
          output.add_pictures(frame, [picture(frame, 0, draft), picture(frame, 1, draft)])
        }
      })
    })
  })

  for channel in 0..2 {
    pages = List.filled_by(3, frame => stack.directory(frame) + picture(frame, channel, 1))
    expect Fs.files["out/channel-{channel + 1}.tif"] == stack.header() + pages.flatten()
  }
}

test "a file that someone puts in the folder during a run is never replaced or removed" {
  (name, is_failing) = (each("channel-1.tif", "channel-2.tif", "delays.csv"), each(false, true))
  expect write("out", stack, 2, (edit output) => {
    output.add_text("delays.csv", "ours")
    io.save("out/{name}", "theirs")
    if is_failing { fail io.error("in", :changed) }
  }) fails io.Error { .. }

  expect io.list_names("out").map(left => "{left}") == [name]
  expect io.read_text("out/{name}") == "theirs"
}
