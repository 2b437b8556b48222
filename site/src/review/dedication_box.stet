// The box where the conductor types a dedication.
import browser
import ../recording/dedication { Cut, Dedication, fit, is_one_line, most_characters }
import ../screen

pub view DedicationBox(typed: Dedication, spare_bytes: Size) {
  var field: HTMLInputElement? = none
  var refusal: Text? = none

  // An input method spells a word out at greater length than it ends up, so that's left uncut.
  var composing: Text? = none

  // Takes the text on each side of the caret, after an edit.
  fn enter(before: Str, after: Str, is_composing: Bool = false) {
    fitted = fit(before, after, spare_bytes)
    screen.dedicate(fitted.text)
    @composing = if is_composing { before + after } else { none }
    @refusal = if is_composing { none } else { fitted.cut.map(refusal_for) }
    if is_composing or box().value == fitted.text { return }

    // Changing the text would send the caret to its end.
    box().value = fitted.text
    caret = fitted.text[..fitted.caret].utf16_size()
    box().set_selection_range(caret, caret)
  }

  fn box() -> HTMLInputElement { @field else panic("the box is drawn") }

  fn take_edit(is_composing: Bool) {
    (before, selected, after) = around_selection(box())
    enter(before + selected, after, is_composing: is_composing)
  }

  fn take_paste(event: TextEvent) {
    if event.text.is_empty() { @refusal = "The box takes only text." }

    // Browsers differ in what they make of a line break, and some drop one at the end.
    if is_one_line(event.text) { return }
    event.prevent_default()
    (before, _, after) = around_selection(box())
    enter(before + event.text, after)
  }

  <div class="dedication-box">
    <label>
      "Dedication"
      <input
        dir="auto"
        autocomplete="off"
        value={@composing else typed}
        on.mount={@field = element}
        on.input={take_edit(event.is_composing)}
        on.compositionend={take_edit(false)}
        on.paste={take_paste(event)}
      />
    </label>
    if @refusal is some(refusal) { <p role="alert">{refusal}</p> }
  </div>
}

fn refusal_for(cut: Cut) -> Text {
  match cut {
    :box_is_full => "The box holds {most_characters} characters, so it couldn’t take the rest."
    :link_is_full => "This performance’s link is full, so it couldn’t take the rest."
  }
}

// A box's text before its selection, in it and after it.
fn around_selection(box: HTMLInputElement) -> (Text, Text, Text) {
  text = box.value
  (start, end) = (box.selection_start else 0, box.selection_end else 0)
  (
    String.slice(text, 0, start),
    String.slice(text, start, end),
    String.slice(text, end, text.utf16_size()),
  )
}
