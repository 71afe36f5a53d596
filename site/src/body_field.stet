// The field for a page's text, which offers addresses while a link is being typed.
import editing { Draft }
import widgets/combobox
import ../../src/editor { Target }
import ../../src/page { Body }
import ./change_dialogs { TargetRow }

pub view BodyField(edit body: Draft<Body>, targets: [Target]) {
  var caret = 0
  live before_caret = Text(@body.text().first_bytes(@caret))
  live typed = unfinished_address(@before_caret)
  live offered = if @typed is some(start) {
    targets.filter(it => it.address.contains(start))
  } else {
    []
  }

  live list = combobox.choices(@offered, mode: :in_text, on.pick: finish_link(value))

  fn finish_link(target: Target) {
    kept = @before_caret.strip_suffix(@typed else return) else return
    start = "{kept}{target.address})"
    rest = Text(@body.text()[@before_caret.size..])
    @body.set(Body.of("{start}{rest.strip_prefix(")") else rest}") else return)
    Window.place_caret("page-text", start)
  }

  <div>
    <label>
      "Text"
      <textarea
        id="page-text"
        value={edit @body}
        aria-autocomplete="list"
        aria-controls={@list.id}
        aria-activedescendant={@list.active_id}
        on.input={
          @caret = event.selection?.1 else 0
          @list.start_over()
        }
        on.keydown={_ = @list.press(event)}
        on.blur={@list.close()}
      ></textarea>
    </label>
    <combobox.Listbox list={@list}>
      view row(target) { <TargetRow target={target}/> }
    </combobox.Listbox>
    <small class="hint">
      "Write " <code>"[words](/address)"</code> ", " <code>"**bold**"</code> ", "
      <code>"## Heading"</code> ", " <code>"- bullet"</code> " or " <code>"> quote"</code>
      ". A link that's alone on its line becomes a button."
    </small>
  </div>
}

// What has been typed of a link's address, if the text ends in the middle of one.
fn unfinished_address(text: Str) -> Text? {
  (before, after) = text.cut_last('(')
  typed = try after
  if before.ends_with("]") and not typed.bytes.any(byte => byte == ')' or byte.is_space()) {
    typed
  } else {
    none
  }
}

expect unfinished_address("See [the shop](/sh") == "/sh"
expect unfinished_address(each("[a](/b)", "(aside", "[a](/b and", "")) is none
