// The output folder. A file has ".partial" on its name until all of them are complete.
import io
import ./tiff

pub type Results {
  folder: Path,
  stack: tiff.Stack,
  channel_files: List<io.File>,
  names: List<Text>,
  renamed: Size = 0,  // how many of those may have their real names
  sync_bytes: Size,
}

// Runs `fill`, and then gives its files their real names. If anything fails, they're removed. The
// folder has to be new or empty, so nothing is overwritten, and two runs' files are never mixed.
pub fn write<T: Owned, E>(
  folder: Path,
  stack: tiff.Stack,
  channels: Size,
  sync_bytes: Size = 32 << 20,  // the pictures that are worth a sync before the end
  fill: fn(edit Results) -> T fails E | io.Error,
) -> T {
  // The results aren't started unless the folder is empty, or removed unless the run fails.
  claim before Results.start_stack(_, _) {
    any io.list_names(listed) returned names { listed == folder and names.is_empty() }
  }

  claim if succeeds { Results.discard never called }

  io.make_folders(folder)
  _lock = io.lock("{folder}/", wait: 0s)
  if not io.list_names(folder).is_empty() { fail io.error(folder, :not_empty) }

  var results = Results { folder, stack, channel_files: [], names: [], sync_bytes }
  {
    for channel in 1..=channels { results.start_stack("channel-{channel}.tif") }
    answer = fill(edit results)
    results.publish()
    answer
  } catch e {
    results.discard()
    fail e
  }
}

fn Results.create(edit self, name: Str) -> io.File {
  file = io.create_new("{@folder}/{name}.partial", replacing: none)
  @names.push(name)
  file
}

fn Results.start_stack(edit self, name: Str) {
  claim before io.File.write_at(_, at, bytes) { at + bytes.size <= (old @stack).directory_start(0) }

  file = @create(name)
  file.write_at(0, @stack.header())
  @channel_files.push(file)
}

// Several cores may call this at once, for different frames.
pub fn Results.add_pictures(self, frame: Size, pictures: [List<u8>]) {
  require pictures.size == @channel_files.size
  require pictures.all(picture => picture.size == @stack.strip_bytes())

  // Nothing is written outside this frame's page.
  claim before io.File.write_at(_, at, bytes) {
    @stack.directory_start(frame) <= at and at + bytes.size <= @stack.directory_start(frame + 1)
  }

  // A file only gets the page's directory and its own channel's picture, each in its place.
  claim before io.File.write_at(file, at, bytes) {
    (at == @stack.directory_start(frame) and bytes == @stack.directory(frame))
      or (at == @stack.pixels_start(frame) and any channel in 0..pictures.size {
        identical(file, @channel_files[channel]) and bytes == pictures[channel]
      })
  }

  // All of the page is written, so if this is the second time, nothing is left of the first.
  claim if succeeds {
    every channel in 0..pictures.size {
      any io.File.write_at(file, at, bytes) returned _ {
        identical(file, @channel_files[channel])
          and at == @stack.pixels_start(frame)
          and bytes == pictures[channel]
      }
        and any io.File.write_at(file, at, bytes) returned _ {
          identical(file, @channel_files[channel])
            and at == @stack.directory_start(frame)
            and bytes == @stack.directory(frame)
        }
    }
  }

  claim never uses files except [io.File.write_at]

  directory = @stack.directory(frame)
  for channel, file in @channel_files {
    file.write_at(@stack.directory_start(frame), directory)
    file.write_at(@stack.pixels_start(frame), pictures[channel])
  }
}

// How many frames' pictures are worth a sync of their own.
pub fn Results.frames_per_sync(self) -> Size {
  @sync_bytes.ceil_div(@stack.strip_bytes() * @channel_files.size)
}

pub fn Results.sync_pictures(self) {
  for file in @channel_files { file.sync() }
}

pub fn Results.add_text(edit self, name: Str, text: Str) {
  file = @create(name)
  file.add(text)
  file.sync()
}

// Each channel's picture gets a file of its own, which is a stack of one page.
pub fn Results.add_projections(edit self, pictures: [List<u8>]) {
  require pictures.all(picture => picture.size == @stack.strip_bytes())

  single = tiff.Stack { ..@stack, pages: 1 }
  for channel, picture in pictures {
    file = @create("projection-{channel + 1}.tif")
    file.add(single.header() + single.directory(0))
    file.add(picture)
    file.sync()
  }
}

fn Results.publish(edit self) {
  // No file gets its real name until every stack is on the disk.
  claim before io.rename_new(_, _, _) {
    every file in old @channel_files {
      any io.File.sync(synced) returned _ { identical(synced, file) }
    }
  }

  @sync_pictures()
  for name in copy @names {
    io.rename_new("{@folder}/{name}.partial", "{@folder}/{name}") catch e {
      // A rename that fails may still have happened, unless the name is someone else's.
      if e.reason is not :exists { @renamed += 1 }
      fail e
    }

    @renamed += 1
  }
}

// Removes just this run's files.
fn Results.discard(edit self) {
  // A removal has to open the folder, and the run may have failed for too many open files.
  @channel_files.clear()
  for name in @names { remove("{@folder}/{name}.partial") }
  for name in @names[..@renamed] { remove("{@folder}/{name}") }
}

fn remove(path: Path) {
  io.remove(path) catch e { Log.line("couldn't clean up {e}") }
}
