// The forms for a bundle's name, note and intended time.
import editing { Draft }
import icons { Icon }
import router
import widgets/dialog
import ../../src/bundle { Details }
import ./layout { Field }
import ../../src/bundles

pub view NewBundleButton() {
  var is_open = false

  <button class="primary" on.click={@is_open = true}><Icon name={icons.plus}/>"New bundle"</button>
  if @is_open { <NewBundleDialog on.close={@is_open = false}/> }
}

view NewBundleDialog(on.close) {
  var draft = Draft<Details>.blank()

  <dialog.Dialog aria-label="Start a bundle" on.close={on.close()}>
    <h2>"Start a bundle"</h2>
    <form
      edits={edit @draft}
      key={1}
      on.submit={
        id = await Server.bundles.create(form)
        form.reset()
        router.push("/studio/bundles/{id}")
      }
    >
      <DetailsFields details={edit @draft}/>
      <footer>
        <button type="button" on.click={on.close()}>"Close"</button>
        <button class="primary">"Start bundle"</button>
      </footer>
    </form>
  </dialog.Dialog>
}

pub view DetailsDialog(id: Text, details: Details, on.close) {
  var draft = Draft.of(details)

  <dialog.Dialog aria-label="Bundle details" on.close={on.close()}>
    <h2>"Bundle details"</h2>
    <form
      edits={edit @draft}
      key={id}
      on.submit={
        await Server.bundles.describe(id, form)
        on.close()
      }
    >
      <DetailsFields details={edit @draft}/>
      <footer>
        <button type="button" on.click={on.close()}>"Close"</button>
        <button class="primary">"Save"</button>
      </footer>
    </form>
  </dialog.Dialog>
}

view DetailsFields(edit details: Draft<Details>) {
  <Field label="Name" value={edit @details.name} placeholder="Spring launch" required autofocus/>
  <div>
    <label>"Note for the team" <textarea rows="3" value={edit @details.note}></textarea></label>
  </div>
  <Field
    label="Aiming for"
    hint="Optional. Links are checked for this time until a publisher sets the real one."
    type="datetime-local"
    value={edit @details.aiming_for}
  />
}
