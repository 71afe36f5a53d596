import ./page { Body }

fn made_from(line: Text, was: Body, own: Body) -> List<Text> {
  rewrite = Rewrite(Content { title: "Home", body: was }, Content { title: "Home", body: own })
  rewrite.follow([line])[1..]
}

const start = "Welcome\nHalf price\nOpen 9 to 5"

test "a line is followed when it's changed, split, joined, or moved and reworded" {
  expect made_from("Half price", start, "Welcome\n50% off\nOpen 9 to 5") == ["50% off"]
  expect made_from("Half price", start, "Welcome\nHalf\nprice\nOpen 9 to 5") == ["Half", "price"]
  expect made_from("Half price", start, "Welcome: half price\nOpen 9 to 5")
    == ["Welcome: half price"]
  expect made_from("Half price", start, "Welcome\nOpen 9 to 5\n## HALF off!") == ["## HALF off!"]
  expect made_from("全品半額", "全品半額\n九時開店", "九時開店\n本日は半額") == ["本日は半額"]
}

test "other lines that the writer changed aren't taken for it" {
  expect made_from("Half price", start, "Welcome\nHalf price\nHalf days only").is_empty()
  expect made_from("Half price", start, "Welcome\nOpen 8 to 6").is_empty()
  expect made_from("Price 5", "Price 5\nOpen 9 to 5", "Open 8 to 5").is_empty()
}

test "a line is followed into the title, and on a page with no starting version" {
  own = Content { title: "Half off", body: "Welcome" }
  before = each(some(Content { title: "Home", body: "Welcome\nHalf price" }), none)
  expect Rewrite(before, own).follow(["Half price"]) == ["Half price", "Half off"]
}
