// Scenes run the real main on a simulated network, disk and clock.
import server/rules
import server/scenarios
import ../share/page_text { Block, Span }
import ./account { joined, signed_in }  // so that stet eval has them
import ./bundle { Bundle, Details }
import ./page { Content, Page }
import ./renames { starts_as }
import ./team
import ./website

// Starts the server and runs a scene. Put any settings that the server needs here, as in "LIMIT=5".
pub fn play(scene: fn()) { play_with(main, scene) }

fn play_with(program: concurrent fn() -> u8, scene: fn()) {
  settings: [Str] = [
    "ADMIN_EMAIL=admin@example.com",
    "ADMIN_PASSWORD=a-password",
    "SMTP={scenarios.mail_relay_address("smtp")}",
    "MAIL_FROM=app@example.com",
    "SITE_URL=https://app.example",
  ]

  scenarios.run(program, settings: settings, scene)
}

// Leaves a draft as an earlier release saved it, when a link to #faq led to the home page.
fn save_old_draft() {
  with saved_state.Store = database.open(state.store_options) {
    database.change(rules.no_caller(), (db, tx) => {
      if db.bundles.has("old") { return }
      span = Span { text: "a", link: :page("/") }
      content = Content { title: "Home", body: "[a](#faq)" }
      var saved = Bundle { details: Details { name: "Old" }, author_id: "" }
      saved.set_page(
        "/",
        Page { content, blocks: [Block { kind: :paragraph, spans: [span] }] },
        none,
        [],
      )
      saved.record(:started, "", tx.now)
      db.add("old", saved)
    })

    database.close()
  }
}

fn main_on_old_data() -> u8 {
  save_old_draft() catch e { panic("{e}") }
  main()
}

test "a page keeps the reading of #faq that it was saved with, until it's next saved"
    with scenarios {
  play_with(main_on_old_data, () => {
    pat = signed_in("admin")
    team.release(pat, "old")
    expect starts_as("acme.example")
    team.release(pat, team.draft(pat, "Shop", "/shop"))
    home = pat.send(Server.website.read("/")).article else never
    expect home.blocks[0].spans[0].link == some(:page("/"))

    typo = team.start_bundle(pat, "Typo")
    team.reword(pat, typo, "/", "[a]", "[FAQ]")
    expect team.release(pat, typo) fails e and e.message.contains("/ links to #faq")
  })
}
