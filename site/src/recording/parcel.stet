// What a link holds. With no dedication it's just the packed recording, as links always were.
//
// With one, it's sealed base64 of a byte that no style has, the dedication's size in two bytes, its
// UTF-8, and then the recording in its brief form. One seal covers both, so neither opens alone.
import codec
import ./dedication { Dedication, is_trimmed }
import ./packing { from_bytes, pack, to_bytes, unpack }
import ./recording { Recording }
import ./seal { seal, seal_size, unseal }

const dedicated_mark: u8 = 255
const header_size = 3

pub data Parcel { recording: Recording, dedication: Dedication = "" }

pub fn wrap(parcel: Parcel) -> Text {
  claim if is_trimmed(parcel.dedication) { unwrap(result) == parcel }
  claim if parcel.dedication.is_empty() { result == pack(parcel.recording) }

  if parcel.dedication.is_empty() { return pack(parcel.recording) }
  var bytes: List<u8> = [dedicated_mark]
  bytes.put_be16(u16(parcel.dedication.size))
  bytes.extend(parcel.dedication)
  bytes.append(to_bytes(parcel.recording, :brief))
  seal(codec.base64_url(bytes))
}

// How many bytes of dedication can be wrapped with the recording, in a text of at most `size`.
pub fn spare_bytes_beside(recording: Recording, size: Int) -> Size {
  max(0, (size - seal_size) * 3 / 4 - header_size - to_bytes(recording, :brief).size)
}

// It's none for a text that's damaged, or that Copy link couldn't have given.
pub fn unwrap(text: [u8]) -> Parcel? {
  claim never panics
  claim if unseal(text) is none { result is none }

  // A link from before there were dedications opens as it did, with none.
  claim if unpack(text) is some(recording) { result == Parcel { recording } }

  if unpack(text) is some(recording) { return Parcel { recording } }
  parcel = try read_dedicated(try codec.from_base64_exact(try unseal(text), codec.base64_url_safe))
  line = parcel.dedication
  if line.is_empty() or not is_trimmed(line) { none } else { parcel }
}

fn read_dedicated(bytes: [u8]) -> Parcel? {
  end = header_size + Int(try bytes.be16(1))
  if bytes[0] != dedicated_mark or end > bytes.size { return none }
  Parcel {
    recording: try from_bytes(bytes[end..], :brief),
    dedication: try Dedication.of(try bytes[header_size..end].utf8()),
  }
}
