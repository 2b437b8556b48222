// Puts a text's length and checksum before it, so that damage on the way can be told.
import codec
import crc

pub const seal_size = 12

pub fn seal(body: Str) -> Text {
  require body.size <= 65_535
  claim result.size == seal_size + body.size

  codec.hex(header(body)) + body
}

fn header(body: [u8]) -> List<u8> {
  require body.size <= 65_535

  var bytes = List<u8>()
  bytes.put_be16(u16(body.size))
  bytes.put_be32(crc.crc32(0, body))
  bytes
}

// The text that was sealed, unless it's damaged.
pub fn unseal(sealed: [u8]) -> [u8]? {
  if not (seal_size <= sealed.size <= seal_size + 65_535) { return none }
  body = sealed[seal_size..]
  if codec.hex(header(body)).bytes == sealed[..seal_size] { body } else { none }
}

pub proof fn whole_is_unsealed(body: Str) {
  require body.size <= 65_535
  claim unseal(seal(body)) == some(body.bytes)
}

pub proof fn cut_short_is_refused(sealed: [u8], kept: Int) {
  require unseal(sealed) is not none and 0 <= kept < sealed.size
  claim unseal(sealed[..kept]) is none
}

pub proof fn changed_is_refused(sealed: [u8], changed: [u8], at: Int, byte: u8) {
  require unseal(sealed) is not none and 0 <= at < sealed.size and byte != sealed[at]
  require changed == sealed.with_item_at(at, byte)
  claim unseal(changed) is none

  if at >= seal_size {
    crc.crc32_shows_change(0, sealed[seal_size..], at - seal_size, byte)
  }
}

// The checksum is the standard one's for these digits.
expect seal("123456789") == "0009cbf43926123456789"
expect unseal("0009cbf43926123456789") == some("123456789".bytes)
expect unseal("0009CBF43926123456789") is none and unseal("") is none
