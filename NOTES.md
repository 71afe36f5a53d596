# Notes

## Open questions
- **Should a link to a name that the site has dropped stay internal once its page is saved again?** Today each save reads the whole page under the present names. So mending a typo turns a link to https://staging.example/shop into an outside link, which isn't checked. Keeping every former name for good would stop that, but nobody could then link to a staging.example that has become a site of its own.

## Rules that must always hold
### Who may see and do what
- A **visitor** needs no account, and reads the site as it stands now. They can't learn anything about a bundle whose time hasn't come.
- A **writer** sees every bundle and previews any moment. They start bundles, edit any that isn't scheduled, and delete their own.
- A **publisher** can also schedule, move and cancel bundles, edit a scheduled one, delete anyone's unscheduled one, and invite or disable writers.
- An **admin** can also give out roles.
- Nobody joins without an invitation, or by one that has been ended.

### The site
1. Visitors see all of a bundle once its time comes, and none of it before.
2. No page links to a page that isn't there, now or at any later moment. Scheduling, moving, canceling or editing a bundle is refused if one would, and so is a start under a new name. That covers a link to any of the site's names, whatever it was called when the page was saved.
3. Two bundles never change the same page at the same moment.
4. A bundle that has gone live is never edited, moved, canceled or deleted.
5. Nothing is scheduled for a time that has passed.
6. Only a publisher changes what's on the schedule.
7. Words that the app copied from a bundle never reach visitors before that bundle has gone live. A page that was started from a waiting bundle's version *builds on* that bundle, whatever is typed afterward. Its own bundle can only be on the schedule if the other, still with that change, goes live earlier or already has.
8. A move that keeps these rules is accepted. Bundles that are scheduled, moved or canceled together are judged by the outcome.
9. A site whose links all work, and whose names are listed in full, starts and serves its visitors.

## Other rules
- Two bundles with the same time go live together, and links are checked once both are in. A publisher can schedule, move or cancel several in one step, as bundles that link to each other need.
- If two bundles edit the same page, the later one replaces all of it, and nothing is merged. If it wasn't written from the earlier one as that now stands, its screen and the publisher's dialog warn of that until someone presses "I've checked", but it isn't refused. A removal brings the same warning if the page has changed since the removal was added or last checked.
- The server's clock is the one that counts. If it's set back, the site goes back to how it was at that time, and later bundles count as scheduled until their time comes again.
- A release can't be undone. A mistake is put right by another bundle, which can be released at once.
- A refusal under rule 7 names both bundles and the address, as the publisher's dialog does beforehand. For a cancel, the dialog also says that the later bundle can be added under "Together with". The editor and the bundle's screen say what a page builds on, until that has gone live.
- Only discarding a page's change ends its tie to what it builds on. "I've checked" doesn't.
- A draft or a ready bundle holds nothing up. If what it builds on is deleted or discarded, it can't be scheduled until its own change to that page is discarded, even if the other bundle changes that page anew.
- If the schedule changes while a writer has unsaved typing, the page builds on each waiting version that the editor has had since they began. If they give up all of that typing, as with "Use theirs", they start afresh.
- If a waiting bundle's words come into an editor that's already open, what's typed after that doesn't survive a reload.
- A page can build on up to 50 changes. Beyond that, a save may be refused.
- A removal copies no words, so it builds on nothing.
- Nor does a change that was saved before the app recorded what pages build on. To tie such a page, discard its change and edit it again.
- A bundle's "aiming for" time releases nothing. Its pages are written from the site as it will be then, and its links are checked from then on. With no such time, or one that has passed, that's now.
- The publisher's dialog checks a time that has passed as if it were now. Setting that time is then refused.
- Marking a bundle ready only tells the publishers. They can schedule a draft too, but not an empty bundle.
- A ready bundle becomes a draft again when its pages change, and so does a scheduled one that's canceled.
- Scheduling, canceling, marking ready, discarding and deleting are refused if the bundle has changed since that person saw it.
- Removing a page that's already gone by then does nothing, and brings no warning.
- Times are shown and typed in the reader's own zone.
- An address has lowercase letters, digits, hyphens and slashes, up to 200 in all. /studio, /assets and /healthz are taken, with all that's below them.
- A link is internal unless it starts with https://, http://, mailto: or tel:. An http or https link is internal too if it names one of the site's present names, or one that the site had when its page was last saved. A name is SITE_URL's host, or a name in HOSTS with a usual port or SITE_URL's. Another port is another site.
- A start that's refused for a new name changes nothing, and names each link with its page and every bundle that has it. Drafts and the past hold nothing up, and nor does a start that brings no new name.
- The server won't start with a wildcard in HOSTS, even a lone *.
- An internal link starts from the top of the site. Its case, a last slash, and anything after ? or # are dropped.
- A link whose target is empty, or starts with # or ?, is broken, and the writer is told to give the page's address.
- A page has a title and up to 20,000 characters of headings, bullets, quotes, bold and links. Each line is a block, and there are no pictures.
- A link whose round bracket is never closed goes live as plain text, along with any after it on its line.
- The menu has the pages with a menu label, in alphabetical order, whatever their case or accents. Letters such as Ø come after Z. The home page's label is the site's name. With no home page, / says "Coming soon".
- In a preview, a draft that's switched on goes in at the time that it aims for, or at the previewed moment if that's sooner. If two then go in together and change one page, it shows the one that was started last.
- If a save is under way when a release's time comes, visitors wait for it, since it may cancel or edit that release. A disk that hangs just then holds the site up, though one that's full or has failed doesn't.
- A visitor's open page catches up with a release within about 30 seconds.
- An invitation that's ended takes its holder off People. A demotion judges it by the role that it gives by then, even if that was changed after it was sent.
- A member has no quota, though each draft slows everyone's Schedule screen.
- Only an admin can load the sample site, and only while there are no bundles.
