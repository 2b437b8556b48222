// The past performances in the browser's storage. Each has a key of its own, so that two tabs can't
// write over each other's, and it's written at once, so that a reload can't come too soon.
import json { Json }
import page
import storage
import ./recording/packing { pack, unpack }
import ./recording/recording { Recording }
import ./recording/shelf { Kept, next_number, worth_keeping }

const prefix = "performance/"

data Saved { number: u32, at: Moment, packed: Text }
Saved is Json { is_saved = true }

// Newest first.
pub var past = worth_keeping(read_all())

live other_tabs = storage.watch(prefix, on.outside_change: read_again())

pub fn read_again() { @past = worth_keeping(read_all()) }

// Returns false if the browser won't, and then no older one is dropped.
pub fn keep(recording: Recording) -> Bool {
  saved = Saved { number: next_number(read_all()), at: Clock.now(), packed: pack(recording) }
  is_kept = Storage.set(:local, "{prefix}{page.uuid()}", json.encode(saved))
  drop_oldest()
  is_kept
}

pub fn remove(id: Str) {
  // Two tabs that finished at once can leave one too many, which mustn't take this one's place.
  drop_oldest()
  _ = Storage.set(:local, id, none)
  read_again()
}

fn drop_oldest() {
  all = read_all()
  @past = worth_keeping(all)
  for one in all {
    if not @past.any(kept => kept.id == one.id) { _ = Storage.set(:local, one.id, none) }
  }
}

// Whatever can't be read is left alone, since a later version of the page may have written it.
fn read_all() -> List<Kept> {
  Storage.keys(:local).filter_map(id => {
    if not id.starts_with(prefix) { return none }
    saved = try json.try_decode<Saved>(try Storage.get(:local, id))
    Kept { id: copy id, number: saved.number, at: saved.at, recording: try unpack(saved.packed) }
  })
}
