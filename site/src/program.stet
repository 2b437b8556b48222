// The first screen, where the piece is chosen.
import icons { Icon }
import ./archive
import ./links
import ./music/figures { Style }
import ./past { PastPerformances }
import ./podium
import ./repertoire

pub view Program() {
  var shows_past = false

  <hgroup class="billing">
    <h1>"The Armchair Conductor"</h1>
    <p>"Wave the pointer like a baton. They’ll follow you anywhere."</p>
  </hgroup>
  <section class="paper program light" aria-label="Program">
    if links.is_damaged {
      <p class="damaged" role="alert">
        <strong>"This link is damaged"</strong> <span>
          "Ask for it again, or conduct a piece yourself."
        </span>
      </p>
    }
    <hgroup class="piece">
      <h2>{repertoire.piece.title}</h2>
      <p>{repertoire.piece.subtitle()}</p>
    </hgroup>
    <Choices/>
    if not archive.past.is_empty() {
      <button
        class="ghost small open-past"
        on.click={
          // A tab that was frozen hasn't heard of the others' performances.
          archive.read_again()
          @shows_past = true
        }
      >
        <Icon name={icons.history}/>"Past performances"
      </button>
    }
    <ul class="tips">
      <Tip icon={icons.arrow_down_to_line} name="Beat">"Each downstroke plays one beat"</Tip>
      <Tip icon={icons.audio_waveform} name="Shape">"Big is loud, and a flick is crisp"</Tip>
      <Tip icon={icons.move_horizontal} name="Lean">
        "Beat over a section to bring it out. Percussion takes a high beat in the middle"
      </Tip>
      <Tip icon={icons.hand} name="Hold">"Keep still to sustain the chord"</Tip>
    </ul>
  </section>
  if @shows_past { <PastPerformances on.close={@shows_past = false}/> }
}

view Choices() {
  <div class="choices">
    <div class="segmented" role="group" aria-label="Style">
      for style in Style.all {
        <button
          aria-pressed={repertoire.piece.style == style}
          on.click={repertoire.choose(style, repertoire.piece.opus)}
        >
          {style.label}
        </button>
      }
    </div>
    <button on.click={repertoire.choose_another()}>
      <Icon name={icons.dices}/>"Another piece"
    </button>
    <button class="primary" autofocus on.click={podium.begin()}>"Pick up the baton"</button>
  </div>
}

view Tip(icon: icons.Drawing, name: Str, children: view()) {
  <li><b><Icon name={icon}/>{name}</b> <span>children()</span></li>
}
