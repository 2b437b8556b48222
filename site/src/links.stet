// Gives out links to performances, and opens the one that's in the address.
import browser
import router
import ./recording/link { Link, link_to, read_link, spare_bytes_in_link }
import ./recording/showing { Showing }
import ./screen

var page_address = "{window.location.origin}{window.location.pathname}"
var in_address = Link.to_piece

pub live is_damaged = @in_address == :damaged

pub fn link_for(showing: Showing) -> Text { link_to(@page_address, showing.to_send()) }

pub fn spare_bytes_for(showing: Showing) -> Size {
  spare_bytes_in_link(@page_address, showing.recording)
}

// A link that's pasted over the address, or reached by Back, may not load the page again.
task follow_address {
  restart on router.url

  // The router leaves out a # that has nothing after it, as a link that's cut short may.
  @in_address = read_link(window.location.href)
  match copy @in_address {
    :to_performance(parcel) => screen.open_review(Showing.received(parcel))
    :damaged => screen.cut_to_program()
    :to_piece => if router.arrival == :back_forward { screen.cut_to_program() }
  }
}
