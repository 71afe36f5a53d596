// Combining on pages where the same words come up under several items.
import test_tabs { css }
import server/scenarios
import ./main { play }
import ./merge { Answer }
import ./story { drinks, is_warned, open_cafe, serving }
import ./studio { open_dialog }
import ./team { bring_up_to_date, carrying }

with scenarios

const tea_and_coffee = "## Tea|Price 5|## Coffee|Price 6"
const one_more_each = "## Tea|Price 6|## Coffee|Price 7"

fn conflict_in(name: Str, own: Str, incoming: Str) -> List<Text> {
  [
    "/drinks in {name} is left as it is, with its warning. It has a conflict: “{own}” against “{incoming}”.",
  ]
}

test "the tea doesn't get the coffee's new price, though it has the coffee's old one"
    with test_tabs {
  play(() => {
    pat = open_cafe(tea_and_coffee)
    launch = serving(pat, "Launch", 10, one_more_each)
    fix = serving(pat, "Fix", none, "## Tea|Price 5|## Coffee|Price 9")
    tab = open_dialog(pat, fix, "Release now…")
    expect tab.texts(css(".left-page")) == conflict_in("Launch", "Price 7", "Price 9")
    tab.click("Go live")
    expect drinks(pat, launch) == one_more_each and is_warned(pat, launch)
    bring_up_to_date(pat, launch, "/drinks", [:take_incoming])
    expect drinks(pat, launch) == "## Tea|Price 6|## Coffee|Price 9"
  })
}

test "a line that's added under the coffee stays under the coffee" {
  play(() => {
    pat = open_cafe(tea_and_coffee)
    launch = serving(pat, "Launch", 10, one_more_each)
    carrying(pat, serving(pat, "Fix", none, "## Tea|Price 5|## Coffee|Contains nuts|Price 6"), :now)
    expect drinks(pat, launch) == "## Tea|Price 6|## Coffee|Contains nuts|Price 7"
  })
}

test "a sale isn't canceled if a later bundle has changed one of its prices" with test_tabs {
  play(() => {
    pat = open_cafe(tea_and_coffee)
    sale = serving(pat, "Sale", 5, "## Tea|Price 4|## Coffee|Price 5")
    later = serving(pat, "Later", 8, "## Tea|Price 4|## Coffee|Price 8")
    tab = open_dialog(pat, sale, "Cancel release…")
    expect tab.texts(css(".left-page")) == conflict_in("Later", "Price 8", "Price 6")
    expect carrying(pat, sale, :canceled) fails e and e.message.contains("“Later” builds on “Sale”")
    expect drinks(pat, later) == "## Tea|Price 4|## Coffee|Price 8"
  })
}

fn four_drinks(prices: [Int]) -> Text {
  names = ["Tea", "Coffee", "Cocoa", "Juice"]
  List.filled_by(4, i => "## {names[i]}|Price {prices[i]}").join("|")
}

test "if four prices each go up by one, only the one that a fix changed is a conflict"
    with test_tabs {
  play(() => {
    pat = open_cafe(four_drinks([5, 6, 7, 8]))
    launch = serving(pat, "Launch", 10, four_drinks([6, 7, 8, 9]))
    fix = serving(pat, "Fix", none, four_drinks([5, 6, 10, 8]))
    tab = open_dialog(pat, fix, "Release now…")
    expect tab.texts(css(".left-page")) == conflict_in("Launch", "Price 8", "Price 10")
    tab.click("Go live")
    bring_up_to_date(pat, launch, "/drinks", [:keep])
    expect drinks(pat, launch) == four_drinks([6, 7, 8, 9])
  })
}

test "the same note under the tea and under the coffee makes two lines" {
  play(() => {
    pat = open_cafe("Tea costs 5|Coffee costs 6")
    (dearer, below_tea) =
      ("Tea costs 5|Coffee costs 7|Sold out", "Tea costs 5|Sold out|Coffee costs 6")
    both = "Tea costs 5|Sold out|Coffee costs 7|Sold out"
    (own, incoming, expected) = each(
      (dearer, below_tea, both),
      (below_tea, dearer, both),
      (dearer, "Tea costs 5|Coffee costs 6|Sold out", dearer),
    )

    launch = serving(pat, "Launch", 10, own)
    carrying(pat, serving(pat, "Fix", none, incoming), :now)
    expect drinks(pat, launch) == expected and not is_warned(pat, launch)
  })
}

test "a note for a drink that the launch drops is a conflict, and doesn't go under the tea"
    with test_tabs {
  play(() => {
    pat = open_cafe(tea_and_coffee)
    launch = serving(pat, "Launch", 10, "## Tea|Price 5")
    with_note = "## Tea|Price 5|## Coffee|Contains nuts|Price 6"
    tab = pat.open_tab("/studio/bundles/{serving(pat, "Fix", none, with_note)}")
    tab.click("Release now…")
    expect tab.has_text(css("dialog"), "nothing against “## Coffee Contains nuts Price 6”")
    tab.click("Go live")
    (answer, expected) = each((Answer.keep, "## Tea|Price 5"), (Answer.take_incoming, with_note))
    bring_up_to_date(pat, launch, "/drinks", [answer])
    expect drinks(pat, launch) == expected
  })
}
