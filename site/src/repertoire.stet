// Which piece is on the stands. The address names it, so a link gives a friend the same one.
import router
import ./music/figures { Style }
import ./music/piece { Opus, Piece, compose, last_opus }

pub var piece = piece_in_address()

fn piece_in_address() -> Piece {
  style = Style.from_name(router.query("style") else "") else Style.waltz
  opus = Opus.of(router.query("opus")?.to_int() else 0) else (1 + Random.below(last_opus))
  compose(style, opus)
}

pub fn put_piece_in_address() {
  router.replace("?style={@piece.style.name}&opus={@piece.opus}")
}

// It leaves the address alone, since that may be a link to a performance.
pub fn put_on_stands(style: Style, opus: Opus) { @piece = compose(style, opus) }

pub fn choose(style: Style, opus: Opus) {
  put_on_stands(style, opus)
  put_piece_in_address()
}

// It's never the same one again.
pub fn choose_another() {
  choose(@piece.style, 1 + (@piece.opus + Random.below(last_opus - 1)) % last_opus)
}
