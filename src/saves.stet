// Turns a game into bytes and back. The whole Village is saved, so there's nothing to leave out.
import bytes
import crc
import ./village { Village }

const checksum_size = 4

// A checksum, and then the village.
pub fn encode(game: Village) -> List<u8> {
  body = bytes.encode(game)
  concat([crc.crc32(0, body).le_bytes(), body])
}

// Returns none if it's damaged, or isn't a saved game.
pub fn decode(saved: [u8]) -> Village? {
  checksum = try saved.le32(0)
  body = saved[checksum_size..]
  if checksum != crc.crc32(0, body) { return none }
  bytes.try_decode<Village>(body)
}

pub proof fn everything_comes_back(game: Village) { claim decode(encode(game)) == game }
