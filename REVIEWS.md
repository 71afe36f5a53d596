# Reviews

An entry that says *Fixed* or *Settled* has been dealt with since. The others are still so.

## 2027-01-08, at de25d44
I ran the built server, and drove the screens in scenes.
- **Copying:** odd text, the largest page, a stranger, a repeat, eight writers at once, a kill and restart, a rename, and a reload, Close or Back in the dialog. I found no bug in it.
- **The schedule:** about 200,000 random edits, copies, moves, checks and combinings let no word out early and brought no server error. Nor did 30 races between a link and its page's removal break one.
- **Combining:** about 1,400 generated pairs of edits with known answers, which showed bug 1 again.

In each case below it's March 1, and carrying is on.

### Bugs
**1. Combining loses a line if the other side added the same words somewhere else.** *Fixed.*
- Input: /drinks is live with two lines, `Tea costs 5` and `Coffee costs 6`. Launch, scheduled for March 10, changes the second to `Coffee costs 7` and adds `Sold out` below it. Fix adds `Sold out` below the tea, and is released now.
- Right answer: Launch becomes `Tea costs 5 | Sold out | Coffee costs 7 | Sold out`, or has a conflict. Rule 10 in NOTES.md says that what either side added is in the result. Both lines are kept if the coffee's price isn't changed.
- What it did: the dialog says of Launch "Its words stay the same", and Launch has no conflict and no warning. From March 10 visitors read `Tea costs 5 | Coffee costs 7 | Sold out`, so the live fix is undone.
- With the two edits swapped, it's Launch's own line that's deleted. The lines can also be far apart: when Launch changed four cakes' prices and added `Contains nuts` below the last, it lost the `Contains nuts` that Fix had put below the first.

**2. The cancel dialog doesn't warn that the cancel lets another bundle replace a live page.**
- Input: /spring is live. Closing removes it on March 5, and Anew adds a new page at /spring on March 10. A publisher who wants to keep the page cancels Closing.
- Right answer: a warning that Anew would replace the live /spring, and wasn't written from it. NOTES.md says that the bundle's screen and the publisher's dialog both warn of that.
- What it did: the dialog says only "No link would break, then or later", and doesn't name Anew. The warning then appears on Anew's screen, which the publisher has no reason to open, and the page is replaced on March 10.

**3. "I've checked" ends the wrong warning if a draft aims for the very time of another change to its page.**
- Input: the draft Dates aims for noon on March 5, and changes line 2 of /spring. Fix changes line 3, and is released. Sale changes line 1, and is scheduled for noon on March 5. Dates shows the clash with Sale, and warns "This replaces the version from Fix". Press "I've checked", and then schedule Dates for March 6.
- Right answer: the press ends the warning about Fix, as NOTES.md says. The dialog then warns that Dates would replace Sale's version, since nobody was asked about that one.
- What it did: the warning about Fix stays, however often it's pressed, and the comparison below it is with Sale's version. For March 6 neither the dialog nor the screen warns, and Dates undoes Sale's change that day.

### For the owner to decide
These follow from limits that README.md or NOTES.md gives. I saw each, and each could hurt.
- **Canceling a sale and scheduling it again makes it last forever.** *Settled: it now brings a warning.* Sale changes `Price 10` to `Price 8` on March 5, and End changes it back on March 10. Cancel Sale, and schedule it for March 6. End now says `Price 8` too, with no warning. Only the dialog's list of carried pages shows it.
- **Words that are withdrawn from a waiting page still go live in its copy.** Sale adds a line, a later bundle copies the page, and the line is edited out of Sale. The copy publishes it, with no warning and nothing to carry.
- **A scheduled copy holds up the bundle that it came from.** *Settled: the owner accepts the order.* That can't be canceled by itself, and the two can't go live together, which is the open question in NOTES.md.
- **A copy can turn a checked link into an unchecked one.** After the site drops old.example, `[Shop](https://old.example/shop)` still leads to /shop on the original. On a copy it leads to the old name, with no warning.
- **A line that a fix removes comes back if a waiting bundle had moved it,** with no conflict or warning.
- **One missing round bracket gets links past the check.** `[a](/nowhere and [b](/shop)` goes live as those very characters.

## 2027-01-08, at b5133da
I looked where the review above didn't, mostly by driving the built server's screens in Chromium. Its three bugs aren't repeated here.
- **Combining:** about 5,000 generated pairs of edits to price lists, where values recur, and 700 cancels of a sale on such a list. They showed bug 1.
- **The editor and the dialogs:** the page changed, removed or deleted during typing, Back, the keyboard, link completion after accents and emoji, and the largest pages. They showed bugs 2 to 5.
- **No bug in these:** daylight saving and far years, previews, a visitor's open page through an outage, addresses that a server might keep for itself, a stranger, repeated invitations, two admins demoting each other at once, and a data file cut short.

Carrying is on in each case below.

### Bugs
**1. Combining puts a change under the wrong heading, if the other side gave one item the value that its neighbor had.** *Fixed.*
- Input: /drinks is live with `## Tea | Price 5 | ## Coffee | Price 6`. Launch is scheduled, and raises both prices by one, to `Price 6` and `Price 7`. Fix changes the coffee's to `Price 9`, and is released now.
- Right answer: a conflict over the coffee's price, as README.md says of different changes to one line. There is one if Launch makes the tea `Price 4`. No line was moved, and no version has two alike, so README.md's limits don't cover this.
- What it did: Launch becomes `## Tea | Price 9 | ## Coffee | Price 7`, with no conflict or warning, and only the dialog's comparison shows it. Nobody priced the tea at 9, so that's a change which combining invented (rule 10).
- If Fix instead adds `Contains nuts` just below `## Coffee`, Launch has that line under the tea, and not under the coffee.
- A cancel does it too. Sale lowers the prices to 4 and 5, and a later bundle that's written from it makes the coffee 8. Canceling Sale leaves the tea at 8 and the coffee at 6.

**2. Enter in the "Together with" search releases the bundle, if the search has found nothing.** *Fixed.*
- Input: Launch and Hours are drafts. On Launch, press "Release now…", type `Huors` under "Together with", and press Enter.
- Right answer: nothing is released. With `Hours`, that same key only adds it to the list, and the publisher was still choosing what should go live together.
- What it did: Launch went live at once, without Hours, though "Go live" was never pressed. A release can't be undone.

**3. A fix that lands before a writer's first save is undone, with no warning for the publisher and no way to combine it.** *Fixed.*
- Input: a page is live with `Welcome | Price 10`. A writer opens it in the draft Launch, and changes `Welcome` to `Meet Nova`. Before they save, Fix changes the price to `Price 12`, and is released. "Save page" now offers only "Keep mine" and "Use theirs". The second would drop their work, so they press the first and save. A publisher schedules Launch.
- Right answer: Launch is behind, since it wasn't written from Fix. NOTES.md says that its screen and the publisher's dialog then warn "until it's brought up to date or someone presses 'I've checked'", and nobody did either. If the writer saves just before Fix is released, it does warn, and carrying gives `Meet Nova | Price 12`.
- What it did: neither warns, there's no "Bring up to date" and nothing to carry, and Launch puts `Price 10` back. It's the same if Fix is scheduled earlier than Launch, and not released.

**4. "Look it over, and try again" can't succeed for a bundle under "Together with".**
- Input: add Hours under "Together with" in Launch's dialog. Someone then edits Hours. Press "Go live" three times.
- Right answer: it's refused once, and accepted when the publisher tries again, as it is when Launch itself has changed. Or the message says to pick Hours again.
- What it did: each press is refused with "“Hours” has changed since you saw it. Look it over, and try again."

**5. A space before a menu label puts it first in the menu.**
- Input: one page has the label `About`, and a writer types ` Zoo` for another, with a space in front.
- Right answer: About and then Zoo, since NOTES.md says that the order is alphabetical.
- What it did: visitors see Zoo and then About.

### For the owner to decide
These follow from limits that README.md or NOTES.md gives. I saw each, and each could hurt.
- **Putting off a promotion past its removal makes it last forever.** *Settled: it now brings a warning.* Promo adds /promo in four days, and Retire removes it in seven. Move Promo to the ninth day. Neither the dialog nor either screen warns that Retire now does nothing, and /promo stays.
- **A reload can lose typing, with no copy to paste back.** That's if a waiting bundle's words came into the open editor first. The browser does ask before it reloads, but a crash wouldn't.
- **A mistyped outside link goes live with nowhere to lead.** `[Map](https:// maps.example)` gets "No link would break", and visitors get a link with no address.
- **A long chain of waiting edits buries the editor and slows the dialog.** With 52 scheduled changes to one line of a page, the last one's editor has 51 notes above its fields, which are out of sight. The dialog for releasing a fix to that page takes 9 seconds with 200 waiting, and 28 with 365.
