// Writing one page of a bundle, beside a preview that marks the links which would break.
import editing { Draft }
import form_state
import icons { Icon }
import router
import extra/panes { Pane, Panes }
import ../../share/addresses
import ../../share/addresses { Address }
import ../../share/page_text
import ../../share/sources
import ../../src/changes
import ../../src/editor
import ../../src/editor { Target }
import ../../src/page { Content }
import ../../src/website { Article }
import ./body_field { BodyField }
import ./editor_memory { Memory }
import ./forecast_view { address_advice }
import ./layout { Field, Studio }
import ./site_view { ArticleView }
import ./tie_views { TieNotes }

const halves = [Pane { label: "Writing", least: 160 }, Pane { label: "Page preview", least: 120 }]

view EditorScreen(id: Text, page: Address = "/") at "/studio/bundles/{id}/edit" in Studio {
  live opened = await Server.editor.open(id, page)
  live targets = await Server.editor.targets(id)
  var draft = Draft.of(@opened.content)
  var is_narrow = Window.matches_media("(max-width: 45rem)")
  live article = Article {
    title: @draft.title.text(),
    blocks: page_text.parse(@draft.body.text(), @opened.own_hosts),
  }

  live missing = page_text.linked_pages(@article.blocks).keys().filter(address => {
    not @targets.any(target => target.address == address and target.needs is none)
  })

  var memory = Memory(@opened)

  task remember_origin {
    restart on @opened, @draft

    @memory.follow(@opened, @draft)
  }

  task guard_unsaved_work {
    run while form_state.is_dirty("page-form")

    await router.ask_before_leaving("Leave without saving this page?")
  }

  <title>"Editing {page}"</title>
  <main>
    <form
      id="page-form"
      class="editor"
      edits={edit @draft}
      key={page}
      data-never-store={if not @memory.may_store_typing { "" }}
      on.submit={
        await Server.changes.save_page(id, page, form, origin: @memory.origin(@opened))
        router.push("/studio/bundles/{id}")
      }
    >
      <div class="row toolbar">
        <a href="/studio/bundles/{id}">{@opened.bundle_name}</a>
        <Icon name={icons.chevron_right}/>
        <h1>{page}</h1>
        if @opened.refusal is some(reason) { <p class="danger" role="alert">{reason}</p> }
        <button class="primary end" disabled={@opened.refusal is not none}>"Save page"</button>
      </div>
      <Panes panes={halves} is_stacked={@is_narrow}>
        view pane(index) {
          if index == 0 {
            <div class="stack editor-fields">
              <TieNotes ties={@opened.ties}/>
              for i, source in sources.besides(@memory.sources, @opened.builds_on) key i {
                <p class="alert warning">
                  "You started from the version in “{source.name}”, so this page still builds on that bundle."
                </p>
              }
              <HeadingFields content={edit @draft} is_home={page == addresses.home}/>
              <BodyField body={edit @draft.body} targets={@targets}/>
              for address in @missing { <MissingPage address={address} targets={@targets}/> }
            </div>
          } else {
            <div class="website">
              <ArticleView article={@article}>
                view link(address, words) {
                  <u class.broken={@missing.has(address)} data-tip={address}>{words}</u>
                }
              </ArticleView>
            </div>
          }
        }
      </Panes>
    </form>
  </main>
}

view HeadingFields(edit content: Draft<Content>, is_home: Bool) {
  <div class="columns">
    <Field label="Title" value={edit @content.title} required/>
    <Field
      label={if is_home { "Site name" } else { "Menu label" }}
      hint={
        if is_home {
          "It's at the top of every page."
        } else {
          "Leave it blank to stay out of the menu."
        }
      }
      value={edit @content.menu_label}
    />
  </div>
}

view MissingPage(address: Text, targets: [Target]) {
  <p class="alert warning">
    if page_text.lacks_address(address) {
      "A link to {page_text.shown(address)} has no address. {address_advice}"
    } else if targets.first_where(target => target.address == address)?.needs is some(name) {
      "{address} won't be there unless “{name}” goes live first, or at the same time."
    } else {
      "There will be no page at {address}."
    }
  </p>
}
