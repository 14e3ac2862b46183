// A cookbook's file:
//
//   8 bytes   "COOKBOOK"
//   4 bytes   the CRC-32 of the rest, lowest byte first
//   a layout  the heading and the width of a cell, as std/bytes writes them
//   the rest  the recipes' cells, just as they're held in memory
//
// The first release wrote a Longhand after the checksum, and such a file still opens.
//
// The vectors aren't saved. They follow from the seed and the recipes, and are quicker to work out
// again than to read.
import bytes { Bytes }
import crc
import ./cookbook { Cookbook, Heading }
import ./longhand { Longhand }
import ./numbers { Numbers, Width }

pub const signature = "COOKBOOK"
const checksum_at = signature.size
const header_size = checksum_at + 4

pub table Unreadable | message: LogLine {
  foreign            | "this isn't a cookbook"
  damaged            | "this cookbook is damaged"
  invalid            | "this cookbook has something in it that this version can't read"
}

data Layout { heading: Heading, cell_width: Width }

Layout is Bytes { is_saved = true }

// Whether a file has the signature, and the right checksum for the rest.
spec fn is_intact(file: [u8]) -> Bool {
  file.size >= header_size
    and file[..checksum_at] == signature
    and little_endian(file[checksum_at..header_size]) == crc.crc32_of(0, file[header_size..])
}

// Whether a file is what saving the book writes.
spec fn is_file_of(file: [u8], book: Cookbook) -> Bool {
  cells_at = file.size - book.cells.bytes.size
  is_intact(file)
    and cells_at >= header_size
    and file[cells_at..] == book.cells.bytes
    and bytes.spells(file[header_size..cells_at], Layout {
      heading: book.heading,
      cell_width: book.cells.width,
    })
}

pub fn encode(book: Cookbook) -> List<u8> {
  claim is_file_of(result, book)

  layout = bytes.encode(Layout { heading: book.heading, cell_width: book.cells.width })
  var file = copy signature.bytes
  file.put_le32(crc.crc32(crc.crc32(0, layout), book.cells.bytes))
  file.extend(layout)
  file.extend(book.cells.bytes)
  file
}

// Needs only a file's first `signature.size` bytes.
pub fn check_signature(start: [u8]) fails Unreadable {
  claim succeeds == start.starts_with(signature)

  if not start.starts_with(signature) { fail :foreign }
}

// The file's memory goes on to hold the recipes.
pub fn decode(take file: List<u8>) -> Cookbook fails Unreadable {
  claim every book: Cookbook {
    if is_file_of(file, book) { succeeds and result == book }
  }

  claim if not is_intact(file) { fails }

  check_signature(file)
  checksum = file.le32(checksum_at) else fail :damaged
  if crc.crc32(0, file[header_size..]) != checksum { fail :damaged }

  var at = header_size
  layout = bytes.try_decode_at<Layout>(file, edit at)
    else return (bytes.try_decode<Longhand>(file[header_size..]) else fail :invalid).compact()

  file.remove_range(0, at)
  cells = Numbers.of(layout.cell_width, file) else fail :invalid
  Cookbook.of(layout.heading, cells) else fail :invalid
}

// A saved cookbook reads back as it was.
pub proof fn reads_back(book: Cookbook, file: List<u8>) {
  claim if encode(book) returns written and file == written {
    not (decode(file) fails) and if decode(file) returns reloaded { reloaded == book }
  }
}

// Change any one byte of a file that opens, and it's refused.
pub proof fn damage_is_refused(file: List<u8>, at: Int, byte: u8) {
  require 0 <= at < file.size, byte != file[at]
  claim if decode(file) succeeds { decode(file.with_item_at(at, byte)) fails }

  // Past the header, one changed byte always changes a CRC-32.
  if at >= header_size {
    crc.crc32_shows_change(0, file[header_size..], at - header_size, byte)
  }
}
