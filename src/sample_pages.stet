// The text of the sample site.
import ./page { Content }

pub const winter_home = Content {
  title: "Good coffee for gray mornings",
  menu_label: "Harbor & Pine",
  body: """
    Small batches, roasted by the sea and at your door in two days.
    [Try the Winter Roast](/coffee/winter-roast)
    ## Roasted on the quay
    We buy from six farms that we know by name, and roast every Tuesday. See [all our coffee](/coffee), or [come and watch](/visit).
    > The best cup between here and the lighthouse.
    """,
}

pub const spring_home = Content {
  title: "Spring is in the cup",
  menu_label: "Harbor & Pine",
  body: """
    The new harvest has landed, and it tastes of apricots.
    [Meet First Light](/coffee/first-light)
    ## Roasted on the quay
    We buy from six farms that we know by name, and roast every Tuesday. See [all our coffee](/coffee), or [come and watch](/visit).
    > The best cup between here and the lighthouse.
    """,
}

pub const winter_range = Content {
  title: "Our coffee",
  menu_label: "Coffee",
  body: """
    We only keep a few coffees at a time, so that each is fresh.
    - **[Winter Roast](/coffee/winter-roast)**, with dark chocolate and fig
    - **Harbor House**, with hazelnut and brown sugar
    - **Night Ferry**, our decaf
    """,
}

pub const spring_range = Content {
  title: "Our coffee",
  menu_label: "Coffee",
  body: """
    We only keep a few coffees at a time, so that each is fresh.
    - **[First Light](/coffee/first-light)**, with apricot and jasmine
    - **Harbor House**, with hazelnut and brown sugar
    - **Night Ferry**, our decaf
    """,
}

pub const winter_roast = Content {
  title: "Winter Roast",
  body: """
    Dark chocolate, fig and a little smoke.
    It's grown in Sumatra, and stands up well to milk. We'll have it until the weather turns.
    [See all our coffee](/coffee)
    """,
}

pub const first_light = Content {
  title: "First Light",
  body: """
    Apricot, jasmine and honey.
    Our spring blend comes from two farms in Guji and Huila. It's at its best through a filter.
    [Taste it at the roastery](/visit)
    """,
}

pub const visit = Content {
  title: "Visit the roastery",
  menu_label: "Visit",
  body: """
    The roastery is in the old net loft, at 12 Quay Street.
    ## Opening hours
    - **Weekdays** from 7 to 4
    - **Weekends** from 8 to 2
    For a group, [write to us](mailto:hello@example.com) first.
    """,
}

pub const visit_with_gifts = Content {
  title: "Visit the roastery",
  menu_label: "Visit",
  body: """
    The roastery is in the old net loft, at 12 Quay Street.
    ## Opening hours
    - **Weekdays** from 7 to 4
    - **Weekends** from 8 to 2
    For a group, [write to us](mailto:hello@example.com) first.
    We sell [gift cards](/gifts) at the counter.
    """,
}

pub const club = Content {
  title: "Join the coffee club",
  menu_label: "Club",
  body: """
    A different coffee every month, posted on the day that it's roasted.
    - Your first box is [First Light](/coffee/first-light)
    - Delivery is free
    [How it works](/club/questions)
    """,
}

pub const club_questions = Content {
  title: "How the club works",
  body: """
    Here's what people ask before they [join](/club).
    ## Can I skip a month?
    Yes, as often as you like.
    ## Do you grind it?
    If you tell us how you brew.
    """,
}

pub const gifts = Content {
  title: "Give good mornings",
  menu_label: "Gifts",
  body: """
    A gift card buys any of [our coffee](/coffee), and never expires.
    [Give three months of the club](/club)
    """,
}

pub const classes = Content {
  title: "Learn to brew",
  menu_label: "Classes",
  body: """
    Two hours on a Saturday, with six people and a lot of kettles.
    You'll take home a bag of [Winter Roast](/coffee/winter-roast).
    [Book a place](/classes/book)
    """,
}
