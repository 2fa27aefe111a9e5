// The fields for a room's title and its tip. Each key is kept at once, up to their limits.
import ../building
import ../making/design { Design, Tip, Title, longest_tip, longest_title }

pub view Words(design: Design) {
  // While the field is blank, the room goes by the title that it had before the typing began.
  var earlier_title: Title = design.title
  var typed_title: Text? = none
  var typed_tip: Text? = none

  fn retitle(text: Str) {
    if @typed_title is none { @earlier_title = design.title }
    @typed_title = text
    title = Title.of(text.first_chars(longest_title)) else @earlier_title
    building.redesign(Design { ..design, title }, by: :title)
  }

  fn set_tip(text: Str) {
    @typed_tip = text
    building.redesign(Design { ..design, tip: Tip(text.first_chars(longest_tip)) }, by: :tip)
  }

  fn finish() {
    @typed_title = none
    @typed_tip = none
    building.end_change()
  }

  <section aria-label="Title and tip">
    <label>
      <span>"Title" <small>" 1 to {longest_title} characters"</small></span>
      <input
        aria-label="Title"
        aria-invalid={@typed_title is some(text) and Title.of(text) is none}
        autocomplete="off"
        value={@typed_title else design.title}
        on.input={retitle(value)}
        on.keydown.enter={finish()}
        on.blur={finish()}
      />
    </label>
    <label>
      <span>"Tip" <small>" up to {longest_tip} characters"</small></span>
      <textarea
        aria-label="Tip"
        aria-invalid={@typed_tip is some(text) and Tip.of(text) is none}
        value={@typed_tip else design.tip}
        on.input={set_tip(value)}
        on.keydown.enter.prevent={finish()}
        on.blur={finish()}
      ></textarea>
    </label>
  </section>
}
