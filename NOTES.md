# Notes

## Open questions
None.

## Rules that must always hold
### Who may see and do what
- A **visitor** needs no account, and reads the site as it stands now. They can't learn anything about a bundle whose time hasn't come.
- A **writer** sees every bundle and previews any moment. They start bundles, edit any that isn't scheduled, and delete their own.
- A **publisher** can also schedule, move and cancel bundles, edit a scheduled one, carry changes forward, delete anyone's unscheduled one, and invite or disable writers.
- An **admin** can also give out roles.
- Nobody joins without an invitation, or by one that has been ended.

### The site
1. Visitors see all of a bundle once its time comes, and none of it before.
2. No page links to a page that isn't there, now or at any later moment. Scheduling, moving, canceling, editing or carrying forward is refused if one would, and so is a start under a new name. That covers a link to any of the site's names, whatever it was called when the page was saved.
3. Two bundles never change the same page at the same moment.
4. A bundle that has gone live is never edited, carried into, moved, canceled or deleted.
5. Nothing is scheduled for a time that has passed.
6. Only a publisher changes what's on the schedule.
7. Words that the app copied from a bundle never reach visitors before that bundle has gone live. A page that takes in a waiting bundle's words *builds on* that bundle, whatever is typed afterward. That's so whether it was started from them, copied from them or combined with them, and also if they came through another bundle. Its own bundle can only be on the schedule if the other, still with that change, goes live earlier or already has.
8. A move that keeps these rules is accepted. Bundles that are scheduled, moved or canceled together are judged by the outcome, with the pages that are carried. All of that is saved, or none.
9. A site whose links all work, and whose names are listed in full, starts and serves its visitors.
10. Combining loses no change and invents none. What either side added, changed or removed is so in the result, unless a person settled that conflict otherwise.
11. Combining is refused if what was shown is no longer what would be saved.
12. A copy starts with exactly the chosen page's text, and copying never changes the original.
13. A refused copy changes nothing.
14. Searching for a bundle never changes the schedule. Enter under "Together with" may pick a bundle, and never confirms the dialog.
15. Typing that began before a fix landed never undoes it without a warning.

## Other rules
- Two bundles with the same time go live together, and links are checked once both are in. A publisher can schedule, move or cancel several in one step, as bundles that link to each other need.
- If two bundles edit the same page, the later one replaces all of it. If it wasn't written from the earlier one as that now stands, it's *behind*. Its screen and the publisher's dialog warn of that until it's brought up to date or someone presses "I've checked", but it isn't refused. A removal brings the same warning if the page has changed since the removal was added or last checked.
- Bringing a page up to date is an edit of that page alone. Pages that build on it are then behind, until they're carried or brought up to date too.
- A draft is brought up to date with the version that's there just before the time that it aims for.
- A conflict that's settled by typing nothing leaves no line there.
- Carrying from a bundle's screen covers the addresses that it changes, as a move does. So it may also bring an earlier waiting bundle up to date.
- A change that two bundles both made is part of the later one's starting version once the earlier is carried into it. So canceling the earlier with carrying on takes it out of both, as the dialog shows, and canceling with carrying off keeps it.
- A page that's left as it is still counts as the incoming version for the next one.
- The server's clock is the one that counts. If it's set back, the site goes back to how it was at that time, and later bundles count as scheduled until their time comes again.
- A release can't be undone. A mistake is put right by another bundle, which can be released at once.
- A refusal under rule 7 names both bundles and the address, as the publisher's dialog does beforehand. For a cancel, the dialog also says that the later bundle can be added under "Together with". The editor and the bundle's screen say what a page builds on, until that has gone live.
- A tie ends when the page's change is discarded, or when combining takes that bundle's words out. Typing and "I've checked" don't end it. A title or a menu label counts as a line, and a blank line doesn't.
- Combining only makes a tie if it takes something from that bundle, or if a conflict with one of its lines is settled by typing.
- Once combining has had to leave a tie to a bundle that no longer comes before the page, only discarding ends it.
- A bundle's screen lists the pages that build on it, drafts included, until it has gone live.
- A draft or a ready bundle holds nothing up. If what it builds on is deleted or discarded, it can't be scheduled until combining takes those words out or its own change to that page is discarded, even if the other bundle changes that page anew.
- If the schedule changes while a writer has unsaved typing, the page builds on each waiting version that the editor has had since they began. If they give up all of that typing, as with "Use theirs", they start afresh.
- A writer who keeps their typing over a version that came in meanwhile saves a page that's behind it, as if they had saved a moment before. That's so for any save, and whether that version was released, scheduled earlier or carried in. A field that they hadn't typed in, or where they chose "Use theirs", starts from the new version.
- If a waiting bundle's words come into an editor that's already open, what's typed after that doesn't survive a reload.
- A save may be refused if the editor has had words from a bundle that the page no longer starts from, and the page would then build on over 100 changes.
- A copy builds on the waiting bundle whose version it was copied from, and on those whose words that version has. A copy of the bundle's own page builds on all that that page does. Only discarding the copy ends those ties.
- A copy goes live after a waiting bundle that it builds on, and not at the same moment. So a scheduled bundle is refused a copy of a page that another changes at the very same time, and a draft with such a copy needs a later time.
- A copy builds on nothing if its text is just what visitors read at the original's address at that moment, as when a waiting bundle only changes the title.
- A copy's links are read afresh, as at any save. So one to a name that the site has dropped is an outside link there.
- A removal copies no words, so it builds on nothing.
- Nor does a change that was saved before the app recorded what pages build on. To tie such a page, discard its change and edit it again.
- A bundle's "aiming for" time releases nothing. Its pages are written from the site as it will be then, and its links are checked from then on. With no such time, or one that has passed, that's now.
- The publisher's dialog checks a time that has passed as if it were now. Setting that time is then refused.
- Marking a bundle ready only tells the publishers. They can schedule a draft too, but not an empty bundle.
- A ready bundle becomes a draft again when its pages change, and so does a scheduled one that's canceled.
- Scheduling, canceling, marking ready, discarding and deleting are refused if the bundle has changed since that person saw it.
- A change on the schedule *does nothing* if its title, menu label and text are just those that it would replace, or if it removes a page that won't be there. Its bundle's screen warns of that for as long as it's true and the bundle waits. So do the dialogs for scheduling, moving, releasing, canceling and carrying, for every such change that they'd leave waiting at their bundles' addresses. They judge by the outcome, with the carried pages. It never stops a move, and a draft or a bundle that's being released gets no such warning.
- Times are shown and typed in the reader's own zone.
- An address has lowercase letters, digits, hyphens and slashes, up to 200 in all. /studio, /assets and /healthz are taken, with all that's below them.
- A link is internal unless it starts with https://, http://, mailto: or tel:. An http or https link is internal too if it names one of the site's present names, or one that the site had when its page was last saved. A name is SITE_URL's host, or a name in HOSTS with a usual port or SITE_URL's. Another port is another site.
- A link to a name that the site has dropped stays internal until its page's words next change, by typing or by combining. From then on it's an outside link.
- A start that's refused for a new name changes nothing, and names each link with its page and every bundle that has it. Drafts and the past hold nothing up, and nor does a start that brings no new name.
- The server won't start with a wildcard in HOSTS, even a lone *.
- An internal link starts from the top of the site. Its case, a last slash, and anything after ? or # are dropped.
- A link whose target is empty, or starts with # or ?, is broken, and the writer is told to give the page's address.
- A page has a title and up to 20,000 characters of headings, bullets, quotes, bold and links. Each line is a block, and there are no pictures.
- A link whose round bracket is never closed goes live as plain text, along with any after it on its line.
- The menu has the pages with a menu label, in alphabetical order, whatever their case or accents. Letters such as Ø come after Z. The home page's label is the site's name. With no home page, / says "Coming soon".
- In a preview, a draft that's switched on goes in at the time that it aims for, or at the previewed moment if that's sooner. If two then go in together and change one page, it shows the one that was started last.
- If a save is under way when a release's time comes, visitors wait for it, since it may cancel or edit that release. A disk that hangs just then holds the site up, though one that's full or has failed doesn't.
- A visitor's open page catches up with a release within about 30 seconds.
- An invitation that's ended takes its holder off People. A demotion judges it by the role that it gives by then, even if that was changed after it was sent.
- A member has no quota, though each draft slows everyone's Schedule screen.
- Only an admin can load the sample site, and only while there are no bundles.
