// The list of past performances, which opens over the first screen.
import fields
import icons { Icon }
import locale
import extra/data_table
import widgets/dialog
import ./archive
import ./music/piece { compose }
import ./recording/shelf { Kept }
import ./recording/showing { Showing }
import ./repertoire
import ./review/critic
import ./review/summary { as_clock }
import ./screen

data Listing { id: Text, title: Text, opus: Text, headline: Text, date: Text, length: Text }
Listing is fields.Fields

fn listing_of(kept: Kept) -> Listing {
  (recording, summary) = (kept.recording, kept.recording.summary())
  Listing {
    id: kept.id,
    title: compose(recording.style, recording.opus).title,
    opus: "Op. {recording.opus}",
    headline: critic.headline(summary),
    date: locale.date_time(kept.at),
    length: as_clock(summary.duration),
  }
}

// Another tab may have just removed it.
fn open(id: Str) {
  kept = copy archive.past.first_where(one => one.id == id) else return
  screen.open_review(Showing.own(kept.recording))
  repertoire.put_piece_in_address()
}

pub view PastPerformances(on.close) {
  live listings = archive.past.map(listing_of)
  live columns = [
    data_table.column("title", "Title", sortable: false, cell_class: "wrap"),
    data_table.column("opus", "Opus", sortable: false),
    data_table.column("headline", "Headline", sortable: false, cell_class: "wrap"),
    data_table.column("date", "Date", sortable: false),
    data_table.column("length", "Length", sortable: false, numeric: true),
    data_table.actions_column("Remove"),
  ]
  live table = data_table.table(@listings, listing => listing.id, @columns)

  <dialog.Dialog class="past" aria-label="Past performances" on.close={on.close()}>
    <header>
      <h2>"Past performances"</h2>
      <button class="icon ghost" aria-label="Close" on.click={on.close()}>
        <Icon name={icons.x}/>
      </button>
    </header>
    <data_table.Table
      table={@table}
      label="Newest first"
      empty="There are none left."
      class="in-pane"
    >
      view cell(listing, field) {
        match field {
          "title" => <button class="link row-link" on.click={open(listing.id)}>
            {listing.title}
          </button>
          "actions" => <button
            class="icon ghost"
            aria-label="Remove {listing.title}, {listing.opus}, of {listing.date}"
            // The second half of a double click would land on the row that has moved up.
            on.click={if event.click_count < 2 { archive.remove(listing.id) }}
          >
            <Icon name={icons.trash_2}/>
          </button>
          else => "{@table.cell_text(listing, field)}"
        }
      }
    </data_table.Table>
  </dialog.Dialog>
}
