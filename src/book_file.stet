// A cookbook's file:
//
//   8 bytes   "COOKBOOK"
//   4 bytes   the CRC-32 of the rest, lowest byte first
//   the rest  the seed, the ingredients and the recipes, as std/bytes writes them
//
// The vectors aren't saved. They follow from the seed and the recipes, and are quicker to work out
// again than their 64 MB would be to read.
import bytes
import crc
import ./cookbook { Cookbook }

const signature = "COOKBOOK"
const checksum_at = signature.size
const header_size = checksum_at + 4

pub table Unreadable | message: LogLine {
  foreign            | "this isn't a cookbook"
  damaged            | "this cookbook is damaged"
  invalid            | "this cookbook has something in it that this version can't read"
}

pub fn encode(book: Cookbook) -> List<u8> {
  claim decode(result) == book

  body = bytes.encode(book)
  var file = copy signature.bytes
  file.put_le32(crc.crc32(0, body))
  file.extend(body)
  file
}

pub fn decode(file: [u8]) -> Cookbook fails Unreadable {
  if not file.starts_with(signature) { fail :foreign }
  checksum = file.le32(checksum_at) else fail :damaged
  body = file[header_size..]
  if crc.crc32(0, body) != checksum { fail :damaged }
  bytes.try_decode<Cookbook>(body) else fail :invalid
}
