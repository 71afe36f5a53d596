# Notes

## Open questions
None.

## Rules that must always hold
### Who may see and do what
- A **visitor** needs no account, and reads the site as it stands now. They can't learn anything about a bundle whose time hasn't come.
- A **writer** sees every bundle and previews any moment. They start bundles, edit any that isn't scheduled, and delete their own.
- A **publisher** can also schedule, move and cancel bundles, edit a scheduled one, carry changes forward, delete anyone's unscheduled one, and invite or disable writers.
- An **admin** can also give out roles.
- Nobody joins without an invitation, or by one that has been ended.

### The site
1. Visitors see all of a bundle once its time comes, and none of it before.
2. No page links to a page that isn't there, now or at any later moment. Scheduling, moving, canceling, editing or carrying forward is refused if one would, and so is a start under a new name. That covers a link to any of the site's names, whatever it was called when the page was saved.
3. Two bundles never change the same page at the same moment.
4. A bundle that has gone live is never edited, carried into, moved, canceled or deleted.
5. Nothing is scheduled for a time that has passed.
6. Only a publisher changes what's on the schedule.
7. Words that the app copied from a bundle never reach visitors before that bundle has gone live. A page that takes in a waiting bundle's words, by any route and whatever is typed afterward, *builds on* that bundle. Its own bundle can only be on the schedule if the other, still with that change, goes live earlier or already has.
8. A move that keeps these rules is accepted. Bundles that are scheduled, moved or canceled together are judged by the outcome, with the pages that are carried. All of that is saved, or none.
9. A site whose links all work, and whose names are listed in full, starts and serves its visitors.
10. Combining loses no change and invents none. What either side added, changed or removed is so in the result, unless a person settled that conflict otherwise.
11. Combining is refused if what was shown is no longer what would be saved.
12. A copy starts with exactly the chosen page's text. Copying never changes the original, and a refused copy changes nothing.
13. Searching for a bundle never changes the schedule. Enter under "Together with" may pick a bundle, and never confirms the dialog.
14. Typing that began before a fix landed never undoes it without a warning.

## Other rules
These are the ones that neither SPEC.md nor README.md gives.

### Bundles and their times
- Two bundles with the same time go live together, and links are checked once both are in.
- A release can't be undone. A mistake is put right by another bundle, which can be released at once.
- The server's clock is the one that counts. If it's set back, the site goes back to how it was at that time, and later bundles count as scheduled until their time comes again. Times are shown and typed in the reader's own zone.
- A bundle's "aiming for" time releases nothing. Its pages are written from the site as it will be then, with any bundle that goes live at that very moment, and its links are checked from then on. With no such time, or one that has passed, that's now.
- The publisher's dialog checks a time that has passed as if it were now, though setting it is refused.
- Marking a bundle ready only tells the publishers, who can schedule a draft too, but not an empty bundle. A ready bundle becomes a draft again when its pages change, and so does a scheduled one that's canceled.
- Scheduling, canceling, marking ready, discarding and deleting are refused if the bundle has changed since that person saw it.
- In a preview, a draft that's switched on goes in at the time that it aims for, or at the previewed moment if that's sooner. If two then go in together and change one page, it shows the one that was started last.

### Combining and ties
- Bringing a page up to date edits that page alone, so the pages that build on it are then behind. It takes in the version that's there just before the bundle's time, or the time that a draft aims for. A conflict that's settled by typing nothing leaves no line there.
- Carrying from a bundle's screen covers the addresses that it changes, so it may also bring an earlier waiting bundle up to date. A page that carrying leaves as it is still counts as the incoming version for the next one.
- If a version comes in during a writer's typing, a field that they hadn't typed in, or where they choose "Use theirs", starts from the new version. Typing that they keep is behind it at any save, whether it was released, scheduled earlier or carried in.
- A *tie* records what a page builds on, under rule 7. A title or a menu label counts as one of the page's lines, and a blank line doesn't.
  - **A tie begins** with each waiting version that the editor has had since the unsaved typing began, unless all of that typing is given up. A copy gets the ties that an edit of its original would. Combining only makes one if it takes something from that bundle, or if a conflict with one of its lines is settled by typing. A removal gets none. A save may be refused if words from a version that the page no longer starts from would bring it over 100 ties.
  - **A tie ends** only as README.md says, and once combining has had to leave one to a bundle that no longer comes before the page, only discarding ends it. A draft or a ready bundle holds nothing up. But it can't be scheduled while it's tied to a change that was deleted or discarded, even if the other bundle changes that page anew.
  - **A tie is shown** in the editor and on both bundles' screens, drafts included, until the earlier one has gone live. A refusal names both bundles and the address, as the publisher's dialog does beforehand. For a cancel, that also says to add the later bundle under "Together with".

### Pages and links
- A page has a title and up to 20,000 characters of text, and no pictures.
- An address has lowercase letters, digits, hyphens and slashes, up to 200 in all. /studio, /assets and /healthz are taken, with all that's below them.
- A link is internal unless it starts with https://, http://, mailto: or tel:. An http or https link is internal too if it names SITE_URL's host, or a name in HOSTS with a usual port or SITE_URL's. Another port is another site.
- An internal link starts from the top of the site. Its case, a last slash, and anything after ? or # are dropped.
- The menu is in alphabetical order, whatever the labels' case or accents. Letters such as Ø come after Z. The home page's label is the site's name. With no home page, / says "Coming soon".
- A visitor's open page catches up with a release within about 30 seconds.
- If a save is under way when a release's time comes, visitors wait for it, since it may cancel or edit that release. A disk that hangs just then holds the site up, though one that's full or has failed doesn't.

### The team
- An invitation that's ended takes its holder off People. A demotion judges it by the role that it gives by then, even if that was changed after it was sent.
- A member has no quota, though each draft slows everyone's Schedule screen.
- Only an admin can load the sample site, and only while there are no bundles.
