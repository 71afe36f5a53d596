# Reviews

## 2027-01-08, at de25d44
I ran the built server, and drove the screens in scenes.
- **Copying:** odd text, the largest page, a stranger, a repeat, eight writers at once, a kill and restart, a rename, and a reload, Close or Back in the dialog. I found no bug in it.
- **The schedule:** about 200,000 random edits, copies, moves, checks and combinings let no word out early and brought no server error. Nor did 30 races between a link and its page's removal break one.
- **Combining:** about 1,400 generated pairs of edits with known answers, which showed bug 1 again.

In each case below it's March 1, and carrying is on.

### Bugs
**1. Combining loses a line if the other side added the same words somewhere else.**
- Input: /drinks is live with two lines, `Tea costs 5` and `Coffee costs 6`. Launch, scheduled for March 10, changes the second to `Coffee costs 7` and adds `Sold out` below it. Fix adds `Sold out` below the tea, and is released now.
- Right answer: Launch becomes `Tea costs 5 | Sold out | Coffee costs 7 | Sold out`, or has a conflict. Rule 10 in NOTES.md says that what either side added is in the result. Both lines are kept if the coffee's price isn't changed.
- What it did: the dialog says of Launch "Its words stay the same", and Launch has no conflict and no warning. From March 10 visitors read `Tea costs 5 | Coffee costs 7 | Sold out`, so the live fix is undone.
- With the two edits swapped, it's Launch's own line that's deleted. The lines can also be far apart: when Launch changed four cakes' prices and added `Contains nuts` below the last, it lost the `Contains nuts` that Fix had put below the first.

**2. The cancel dialog doesn't warn that the cancel lets another bundle replace a live page.**
- Input: /spring is live. Closing removes it on March 5, and Anew adds a new page at /spring on March 10. A publisher who wants to keep the page cancels Closing.
- Right answer: a warning that Anew would replace the live /spring, and wasn't written from it. NOTES.md says that the bundle's screen and the publisher's dialog both warn of that.
- What it did: the dialog says only "No link would break, then or later", and doesn't name Anew. The warning then appears on Anew's screen, which the publisher has no reason to open, and the page is replaced on March 10.

**3. "I've checked" ends the wrong warning if a draft aims for the very time of another change to its page.**
- Input: the draft Dates aims for noon on March 5, and changes line 2 of /spring. Fix changes line 3, and is released. Sale changes line 1, and is scheduled for noon on March 5. Dates shows the clash with Sale, and warns "This replaces the version from Fix". Press "I've checked", and then schedule Dates for March 6.
- Right answer: the press ends the warning about Fix, as NOTES.md says. The dialog then warns that Dates would replace Sale's version, since nobody was asked about that one.
- What it did: the warning about Fix stays, however often it's pressed, and the comparison below it is with Sale's version. For March 6 neither the dialog nor the screen warns, and Dates undoes Sale's change that day.

### For the owner to decide
These follow from limits that README.md or NOTES.md gives. I saw each, and each could hurt.
- **Canceling a sale and scheduling it again makes it last forever.** Sale changes `Price 10` to `Price 8` on March 5, and End changes it back on March 10. Cancel Sale, and schedule it for March 6. End now says `Price 8` too, with no warning. Only the dialog's list of carried pages shows it.
- **Words that are withdrawn from a waiting page still go live in its copy.** Sale adds a line, a later bundle copies the page, and the line is edited out of Sale. The copy publishes it, with no warning and nothing to carry.
- **A scheduled copy holds up the bundle that it came from.** That can't be canceled by itself, and the two can't go live together, which is the open question in NOTES.md.
- **A copy can turn a checked link into an unchecked one.** After the site drops old.example, `[Shop](https://old.example/shop)` still leads to /shop on the original. On a copy it leads to the old name, with no warning.
- **A line that a fix removes comes back if a waiting bundle had moved it,** with no conflict or warning.
- **One missing round bracket gets links past the check.** `[a](/nowhere and [b](/shop)` goes live as those very characters.
