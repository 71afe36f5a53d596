// What the page editor shows.
import server/backend { Now, User }
import ../share/addresses { Address }
import ./access
import ./changes
import ./page { Content }
import ./state { State }

// `refusal` says why this user can't save, if they can't.
pub data OpenPage { bundle_name: Text, content: Content, refusal: Text? }

export query open(user: User, db: State, now: Now, id: Text, address: Address) -> OpenPage {
  saved = access.bundle(db, user, now, id, :read)
  on_site = changes.page_without(db, user, now, id, address)
  OpenPage {
    bundle_name: saved.details.name,
    content: changes.page_to_edit(saved, address, on_site).content,
    refusal: access.refusal(user, now, saved, :write).map(reason => Text(reason)),
  }
}
