// A stamp stands for what a dialog showed. The pages themselves may be too large to send back.
import codec
import sha256 { Sha256 }
import ./bundle { Change }
import ./page { Content }

pub type Stamper { hash: Sha256 }

pub fn Stamper.new() -> Stamper { Stamper { hash: Sha256.new() } }

// Each text follows its size, so no two lists of them give the same bytes.
pub fn Stamper.add(edit self, text: Str) {
  @hash.add("{text.size}:")
  @hash.add(text)
}

pub fn Stamper.add_change(edit self, change: Change) {
  @add_content(change.page?.content)
  @add_content(change.base?.value)
  @add("{change.number} {change.builds_on.size}")
  for source in change.builds_on {
    @add("{source.bundle_id} {source.change_number} {source.address else ""}")
  }
}

pub fn Stamper.add_content(edit self, found: Content?) {
  content = found else return @add("")
  @add(content.title)
  @add(content.menu_label)
  @add(content.body)
}

pub fn Stamper.stamp(self) -> Text { codec.hex(@hash.digest()) }
