// A stack of grayscale pictures, as an uncompressed TIFF file.
//
// Every page has the same size, so its place in the file is known at the start, and frames can be
// written in any order. A page is its directory, and then its pixels as one strip.

pub data Stack { width: Size, height: Size, pages: Size, pixel_bytes: Size, is_signed: Bool }

// Classic TIFF opens in more programs, but its offsets end at 4 GiB. BigTIFF's don't.
table Kind | header_bytes: Size | count_bytes: Size | offset_bytes: Size {
  classic  | 8                  | 2                 | 4
  big      | 16                 | 8                 | 8
}

table FieldType | code: Int {
  short         | 3
  long          | 4
  long8         | 16
}

const field_count = 11

fn Kind.directory_bytes(self) -> Size {
  @count_bytes + field_count * (4 + 2 * @offset_bytes) + @offset_bytes
}

pub fn Stack.strip_bytes(self) -> Size { @width * @height * @pixel_bytes }

fn Stack.page_start_as(self, kind: Kind, page: Size) -> Int {
  kind.header_bytes + page * (kind.directory_bytes() + @strip_bytes())
}

fn Stack.kind(self) -> Kind {
  if @page_start_as(:classic, @pages) < 1 << 32 { :classic } else { :big }
}

pub fn Stack.directory_start(self, page: Size) -> Int { @page_start_as(@kind(), page) }

pub fn Stack.pixels_start(self, page: Size) -> Int {
  @directory_start(page) + @kind().directory_bytes()
}

// A page's directory and pixels fill the file from its start to the next page's. So no byte belongs
// to two pages, or to a page and the header.
pub proof fn pages_never_overlap(stack: Stack, earlier: Size, later: Size) {
  require earlier < later
  claim stack.header().size <= stack.directory_start(earlier) < stack.pixels_start(earlier)
  claim stack.pixels_start(earlier) + stack.strip_bytes() <= stack.directory_start(later)
  claim stack.pixels_start(earlier) + stack.strip_bytes() == stack.directory_start(earlier + 1)
}

pub fn Stack.header(self) -> List<u8> {
  claim result.size == @directory_start(0)

  match @kind() {
    :classic => ['I', 'I', 42, 0, 8, 0, 0, 0]
    :big => ['I', 'I', 43, 0, 8, 0, 0, 0, 16, 0, 0, 0, 0, 0, 0, 0]
  }
}

pub fn Stack.directory(self, page: Size) -> List<u8> {
  require page < @pages
  claim @directory_start(page) + result.size == @pixels_start(page)

  kind = @kind()
  offset_type: FieldType = if kind is :classic { :long } else { :long8 }
  fields: [(Int, FieldType, Int); field_count] = [
    (256, :long, @width),  // ImageWidth
    (257, :long, @height),  // ImageLength
    (258, :short, 8 * @pixel_bytes),  // BitsPerSample
    (259, :short, 1),  // Compression: none
    (262, :short, 1),  // PhotometricInterpretation: the lowest value is black
    (273, offset_type, @pixels_start(page)),  // StripOffsets
    (277, :short, 1),  // SamplesPerPixel
    (278, :long, @height),  // RowsPerStrip
    (279, offset_type, @strip_bytes()),  // StripByteCounts
    (296, :short, 1),  // ResolutionUnit: none
    (339, :short, if @is_signed { 2 } else { 1 }),  // SampleFormat
  ]

  var bytes = List<u8>()
  put(edit bytes, field_count, kind.count_bytes)
  for (tag, field_type, value) in fields {
    put(edit bytes, tag, 2)
    put(edit bytes, field_type.code, 2)
    put(edit bytes, 1, kind.offset_bytes)
    put(edit bytes, value, kind.offset_bytes)
  }

  next = if page + 1 < @pages { @directory_start(page + 1) } else { 0 }
  put(edit bytes, next, kind.offset_bytes)
  bytes
}

fn put(edit bytes: List<u8>, number: Int, size: Size) {
  match size {
    2 => bytes.put_le16(u16(number))
    4 => bytes.put_le32(u32(number))
    else => bytes.put_le64(u64(number))
  }
}
