// The last screen, with the chart of the performance and the critic's notice.
import browser
import icons { Icon }
import widgets/dialog
import widgets/toasts
import ../links
import ../playback
import ../podium
import ../recording/showing { Showing }
import ../repertoire
import ../rules/expression { dynamic_mark }
import ../screen
import ../window_size
import ./chart { Chart }
import ./critic
import ./dedication_box { DedicationBox }
import ./summary { Summary, as_clock, as_seconds }

pub view Review(showing: Showing) {
  var shows_link = false
  var copies_made = 0

  fn copy_link() {
    is_copied = await Clipboard.write(links.link_for(showing))
    @shows_link = not is_copied
    if is_copied { @copies_made += 1 }
  }

  // Only a toast with a button goes when its task stops, as this one does when the review goes.
  task confirm_copy {
    run while @copies_made > 0
    restart on @copies_made

    _ = await toasts.show_with_button(
      "A link to this performance is copied.",
      "OK",
      kind: :success,
      duration: 5s,
    )
  }

  summary = showing.recording.summary()

  // The chart is drawn at about its real size, so that its words can be read on a phone.
  chart_width = (window_size.room.width - 64.0).clamp(280.0, 880.0)

  // The review can't be brought back, so it's the kind of dialog that a stray click doesn't close.
  <dialog.AlertDialog
    class="review"
    aria-label="Your performance"
    on.close={screen.back_to_program()}
    // An Escape that's still held from stopping a replay mustn't close the review too.
    on.keydown.escape={if event.repeat { event.prevent_default() }}
  >
    <div class="gazette">
      // The focus starts here, so that one stroke too many of the space bar presses no button.
      <hgroup tabindex="-1" autofocus>
        if showing.inscription() is some(line) { <p class="dedication" dir="auto">{line}</p> }
        <p class="masthead">"The Sofa Gazette, on " <cite>{repertoire.piece.title}</cite></p>
        <h2>{critic.headline(summary)}</h2>
        <p class="notice">{critic.notice(summary)}</p>
      </hgroup>
      <Chart summary={summary} piece={repertoire.piece} width={chart_width}/>
      <Figures summary={summary}/>
    </div>
    if showing.is_unkept {
      <p class="alert warning" role="alert">
        "This browser couldn’t keep the performance. Copy its link to save it."
      </p>
    }
    if showing.is_own {
      <DedicationBox typed={showing.dedication} spare_bytes={links.spare_bytes_for(showing)}/>
    }
    <footer>
      <button on.click={playback.begin(showing)}>
        <Icon name={icons.play} class="wide-only"/>"Listen"
      </button>
      <button on.click={await copy_link()}>
        <Icon name={icons.link} class="wide-only"/>"Copy link"
      </button>
      <button
        on.click={
          repertoire.choose_another()
          screen.back_to_program()
        }
      >
        <Icon name={icons.dices} class="wide-only"/>"Another piece"
      </button>
      <button class="primary" on.click={podium.begin()}>
        if showing.is_own { "Encore" } else { "Conduct it yourself" }
      </button>
    </footer>
    if @shows_link { <LinkToCopy link={links.link_for(showing)}/> }
  </dialog.AlertDialog>
}

view LinkToCopy(link: Str) {
  <label class="link-to-copy">
    "This browser wouldn’t copy the link, so here it is."
    <input readonly autofocus value={link} on.mount={element.select()}/>
  </label>
}

view Figures(summary: Summary) {
  (softest, loudest) = (dynamic_mark(summary.softest()), dynamic_mark(summary.loudest()))

  <dl class="figures">
    <Figure name="Length" value={as_clock(summary.duration)}/>
    <Figure
      name="Usual tempo"
      value={summary.usual_tempo().map(tempo => "{tempo} bpm") else "None"}
    />
    <Figure
      name="Loudness"
      value={if softest == loudest { softest } else { "{softest} to {loudest}" }}
    />
    <Figure name="Longest pause" value={summary.pauses().max().map(as_seconds) else "None"}/>
    <Figure name="Favorite" value={summary.favorite()?.label else "None"}/>
  </dl>
}

view Figure(name: Str, value: Str) {
  <div><dt>{name}</dt><dd>{value}</dd></div>
}
