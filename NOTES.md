# Notes

## Open questions
The brief doesn't settle these. Each has the answer that the app gives today.

- **May a scheduled bundle still be edited?** Only by a publisher, and only if no link would break. A writer's edit would go live without a publisher's having seen it.
- **What if two bundles have the same time?** They go live together, and links are checked once both are in. That's refused if both change the same page, since neither would be the later one.
- **What if two bundles link to each other?** Neither can go first, so a publisher can schedule, move or cancel several bundles in one step.
- **What if two bundles edit the same page at different times?** The later one replaces the whole page. Nothing is merged.
- **Whose clock counts?** The server's. If it's set back, the site goes back to how it was at that time, and later bundles count as scheduled until their time comes again.
- **Can a release be undone?** No. A mistake is put right by another bundle, which can be released at once.

## Rules that must always hold
### Who may see and do what
- A **visitor** needs no account, and reads the site as it stands now. They can't learn anything about a bundle whose time hasn't come.
- A **writer** sees every bundle and previews any moment. They start bundles, edit any that isn't scheduled, and delete their own.
- A **publisher** can also schedule, move and cancel bundles, edit a scheduled one, delete anyone's unscheduled one, and invite or disable writers.
- An **admin** can also give out roles.
- Nobody joins without an invitation.

### The site
1. Visitors see all of a bundle once its time comes, and none of it before.
2. No page links to a page that isn't there, now or at any later moment. Scheduling, moving, canceling or editing a bundle is refused if one would.
3. Two bundles never change the same page at the same moment.
4. A bundle that has gone live is never edited, moved, canceled or deleted.
5. Nothing is scheduled for a time that has passed.
6. Only a publisher changes what's on the schedule.
