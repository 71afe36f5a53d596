expect is_valid(each("/", "/pricing", "/news/2027-sale", "/studios", "/our/studio"))
expect not is_valid(each("", "pricing", "/Pricing", "/a/", "//a", "/a b", "/a/../b", "/é", "/a?b"))

expect not is_valid(
  each("/studio", "/studio/people", "/assets/logo", "/healthz", "/_calls/sign_out")
)

expect tidy(each("/pricing", "pricing", " /Pricing/ ", "/pricing#faq", "/pricing?a=/b"))
  == "/pricing"

expect tidy(each("/", "", "//", "/?from=mail")) == "/"

test "tidying an address a second time changes nothing" (parts: List<u8>) {
  pieces: List<Text> = ["/", "a", "B", "-", "#", "?"]
  once = tidy(parts.map(part => pieces[Int(part) % pieces.size]).join(""))
  expect tidy(once) == once
}
