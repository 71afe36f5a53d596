// The three ways to put a change in a bundle.
import icons { Icon }
import router
import text_search
import widgets/combobox
import widgets/combobox { Option }
import widgets/dialog
import ../../share/addresses { Address }
import ../../src/bundle { ChangeKind }
import ../../src/changes
import ../../src/editor
import ../../src/editor { Target }
import ../../src/page { Title }
import ../../src/summary { Summary }
import ./layout { Field }

pub view ChangeButtons(bundle: Summary) {
  var adding: ChangeKind? = none

  <div class="row end">
    <button on.click={@adding = :addition}><Icon name={icons.plus}/>"Add a page"</button>
    <button on.click={@adding = :rewrite}><Icon name={icons.pencil}/>"Edit a page"</button>
    <button on.click={@adding = :removal}><Icon name={icons.minus}/>"Remove a page"</button>
  </div>
  match @adding {
    some(:addition) => <NewPageDialog bundle={bundle} on.close={@adding = none}/>
    some(:rewrite) => <PagePicker
      title="Which page should this bundle edit?"
      bundle={bundle}
      on.pick={open_editor(bundle.id, value)}
      on.close={@adding = none}
    />
    some(:removal) => <PagePicker
      title="Which page should this bundle remove?"
      bundle={bundle}
      on.pick={
        @adding = none
        await Server.changes.remove_page(bundle.id, value)
      }
      on.close={@adding = none}
    />
    none => {}
  }
}

fn open_editor(id: Str, address: Str) { router.push("/studio/bundles/{id}/edit?page={address}") }

view NewPageDialog(bundle: Summary, on.close) {
  fn add(title: Title, address: Address, copy_from: Address?) {
    await Server.changes.add_page(bundle.id, address, title, copy_from: copy_from)
    open_editor(bundle.id, address)
  }

  <dialog.Dialog aria-label="A new page" on.close={on.close()}>
    <h2>"A new page"</h2>
    // allow(unchecked-edit): Every field starts empty, and a new page replaces nothing.
    <form on.submit={await add(form)}>
      <Field label="Title" name="title" required autofocus/>
      <Field
        label="Address"
        name="address"
        placeholder="/spring-sale"
        hint="The home page's address is just /."
        required
      />
      <OriginalField bundle={bundle}/>
      <footer>
        <button type="button" on.click={on.close()}>"Close"</button>
        <button class="primary">"Start writing"</button>
      </footer>
    </form>
  </dialog.Dialog>
}

// Offers the pages that the site has at the bundle's time, and the bundle's own.
view OriginalField(bundle: Summary) {
  var search = ""
  live targets = Server.editor.targets(bundle.id)
  live offered = @targets.map(all => {
    pages = all.filter(target => target.needs is none or is_changed(target, bundle))
    pages.map(as_option).filter(option => text_search.contains(option.label, @search))
  })

  <div>
    <label for="copy-from">"Copy the text from"</label>
    <combobox.SearchableSelect
      id="copy-from"
      name="copy_from"
      class="page-search original-search"
      placeholder="Find a page"
      options={@offered}
      no_options={no_such_page}
      not_an_option="Choose one of the pages on offer, or leave this empty."
      on.search={@search = value}
    />
    <small class="hint">"Optional. Leave it empty to start with a blank page."</small>
  </div>
}

fn as_option(target: Target) -> Option {
  Option { value: target.address, label: "{target.address} · {target.title}" }
}

const no_such_page = "The site has no such page at this bundle's time."

fn is_changed(target: Target, bundle: Summary) -> Bool {
  bundle.changes.any(change => change.address == target.address)
}

// Offers the pages that the site has at the bundle's time, apart from those that it changes
// already.
view PagePicker(title: Str, bundle: Summary, on.pick: Address, on.close) {
  var search = ""
  live targets = Server.editor.targets(bundle.id)
  live offered = (@targets else []).filter(target => {
    target.needs is none
      and not is_changed(target, bundle)
      and text_search.contains("{target.address} {target.title}", @search)
  })

  <dialog.Dialog aria-label={title} on.close={on.close()}>
    <h2>{title}</h2>
    <combobox.Combobox
      class="page-search"
      aria-label="Find a page"
      placeholder="Find a page"
      mode={:always_open}
      text={@search}
      options={@offered}
      no_options={no_such_page}
      on.input={@search = value}
      on.pick={if Address.of(value.address) is some(address) { on.pick(address) }}
    >
      view row(target) { <TargetRow target={target}/> }
    </combobox.Combobox>
    <footer><button on.click={on.close()}>"Close"</button></footer>
  </dialog.Dialog>
}

pub view TargetRow(target: Target) {
  <span class="target">
    <strong>{target.address}</strong>
    <span class="muted">{target.title}</span>
    if target.needs is some(name) { <span class="badge warning end">"Needs {name}"</span> }
  </span>
}
