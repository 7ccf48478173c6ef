# Same Day

A rice nursery's shared sowing plan, which staggers parent varieties so that they flower together.

Breeders enter their varieties and the crosses that they want, and claim the sowings that they're counting on. The nursery manager plans dated sowings in the season's rows. The app draws the flowering periods, and calls each cross **safe** (it survives a parent being a few days early or late), **at risk** or **not covered**. It suggests the extra sowing that helps the most crosses, and on a cross's own page the best of those that help that one. It shows what a move would do before it's made. NOTES.md has the rules.

A manager can also ask it to **propose a whole plan** on the weekdays that the nursery sows, untick what she can't sow, and accept the rest with one press. A proposal needn't be the best possible plan. It's never worse than following the suggestion, it has nothing spare, and no one or two more sowings within its limit would improve a verdict.

When a sowing day is rained out, she can **put off the day**. She chooses a later date, sees what the whole delay would do to the crosses, and moves that day's planned sowings with one press. Any that a breeder has claimed stay where they are.

## Starting it
It's written in Stet, and needs Node 22.15 or later. Its tests also need Chromium.

    ADMIN_EMAIL=you@example.com ADMIN_PASSWORD=a-long-password stet run --watch

Open http://127.0.0.1:8081, sign in, and set up a season. Then invite the managers and breeders under People. Nobody can join by themselves. With no mail settings, each invitation's link is printed in the server's log. Admins give roles, and can demote or disable each other.

`stet prove --thorough` and `stet test --thorough --scripts` check it. After a change to the saved types, run `stet accept`.

## What's proved
Each proof is about calls that return, and trusts Stet's store and its sign-in. Two gaps apply throughout:
- The proofs stop at the page. That a screen asks for the right figures, draws them and sends back what it showed is only tested. So is writing days as dates, and which weekday a date falls on.
- That a fair request goes through is only tested, except where it's listed below. So is that a refused one saves nothing, and that one sent twice takes effect once.

A cross's *verdict* is safe, at risk or not covered. Its *standing* is what its badge says: the verdict, "Made" or "Days passed". A *living* sowing is one that hasn't been marked as lost, and a *slip* is a parent flowering early or late.

For every change that's saved, including by code that's added later (src/rules.stet):
- A claimed sowing keeps its date, its row and its variety, and isn't removed. Only its claimant makes or releases a claim, and only a living sowing can be claimed.
- While someone else has claimed a living sowing of a variety, nobody renames that variety, and only a manager or an admin changes its days. Which spellings count as the same name is only tested.
- Only a manager or an admin renames a variety that's in someone else's cross, made or not, or that has a living row marked as sown.
- When someone changes a claimed, living row's flowering dates, each of its other claimants is left with one notice of the dates that they last knew, unless the row is back on those. A notice is never altered, and only its claimant can end it while the row lives and the dates differ. It goes when the row is released or lost. Dismissing it keeps every claim, and is refused unless the page showed the row's present dates (src/notices.stet).
- A sown sowing keeps its date and its row, and is never removed or put back to planned. It can be marked as lost, which a planned one can't.
- Nothing is marked as sown before its date in the Philippines, or planned for a day that has passed there.
- A sowing stays within its season's rows and days, and editing a season or its weekdays alters none (src/seasons.stet). A season is never deleted, and a variety isn't while a cross or a sowing uses it.
- Only a manager or an admin changes a season or a sowing, or asks to move one. That request ends when the sowing is sown, removed or given another date.
- Only its breeder changes a cross or its note, and the note goes with the cross. A variety is changed only by whoever entered it, a manager or an admin. Its new name or days then show in all of its sowings and crosses, even a row that's sown or another breeder's cross.
- Nobody enters a cross, a variety or a request in another's name, except that a manager's copy of a variety keeps its author.
- Nobody is given a name that someone else has. Which names count as the same is only tested, and one that merely looks like another is let through.
- Each change to a plan adds a line to that season's history, with the real person and time, and no line is ever rewritten. What the line says is only tested.

These are checked again at each save. On rows that another release saved, a start checks only how they agree with one another.

That a fair request goes through (src/claims.stet, src/sowings.stet and src/access.stet):
- A breeder can claim a living sowing exactly when it's still as they saw it: the same row, sowing date, flowering dates and variety name, and sown or not. A respelled name counts as the same. They can release their claim. Once nobody holds a planned sowing, a manager can move it to any free row on a sowing day that's left. Each of these is then saved as asked.
- Claims stop no change to a variety but the two above: a new name, or a breeder's change to its days. Being sown, or in someone else's cross, stops only a breeder's rename.
- That the server lets the right people make these requests is only tested.

From the saved rows to what people read (src/plans.stet and share/):
- The plan that a page is sent has each of its season's varieties, crosses and sowings once, and no others. Lost sowings are set apart, and each sowing has the flowering days of its own date and variety. Each living sowing comes with the reader's own notice, and no other's, and shows as claimed just when it is. The rest of it, such as its lists' order, who the claimants are and the requests, is only tested.
- A cross is covered exactly when living sowings of both parents share a flowering day that hasn't passed. It's safe exactly when the sowings that haven't finished flowering would still meet at every slip within the season's margin. In a sowing's last few days, that meeting may be one that would already be over.
- A cross's shared days are just those on which both parents flower, including any that have passed. Its standing is its verdict, unless it's made or its last shared day is over.
- A cross gets an overdue warning exactly when its standing would be different without the overdue sowings. The warning names its parents' overdue sowings that haven't finished flowering, or all of them for "Days passed". The reminders above the plan are only tested.
- The reason that's worked out for a verdict is true to the day, for the sowings that haven't finished. Its sentence suits the verdict, so a safe cross's begins "Survives". The rest of the wording, such as the number of days and "early" or "late", is only tested.
- A suggested sowing is on one of the season's weekdays that's left, and helps as many of the season's crosses as it says. On the plan, no other variety or such day would help more. On a cross's page it helps that cross, and no other that does would help more of the season's. Each has a suggestion whenever there's such a sowing. The first sowing for an empty plan is on such a day too. Which one that is, the tie-breaks and the order of the other choices are only tested, against slow models.
- The slider says that a covered cross survives exactly when its parents would still share a day after that slip. So it never says that a safe cross is lost within the margin. It counts and moves only sowings that haven't finished in the real plan, and shades just the days that they'd then share.
- A preview of adding, moving or removing a sowing lists each cross whose standing would change, with its overdue warnings before and after. It also lists, with a warning, each that would come to depend on overdue sowings, or that depends on them and would have a worse verdict than now without them. The preview of a change to a variety's days is only tested, and so is the warning beside "could do without it" on a cross's page.

For a proposal (share/planner.stet, share/remedy.stet, src/proposals.stet and src/as_proposed.stet):
- It has only planned sowings of the season's varieties, on the weekdays that are left, and no more than its limit. Leaving out any one of them would worsen the verdict of a cross that isn't made. An empty proposal would pass those, so see below for how good it is.
- Accepting adds one planned sowing and one line of history for each ticked sowing, and changes nothing else in the plan. It's refused if none is ticked.
- It's also refused if the season's settings, varieties, crosses or sowings, or today's date, have changed since it was drawn. What's proved is that the page's summary of the plan has to match the server's. That the summary leaves none of those out is only tested.
- Straight after it's accepted, each cross has the standing that was worked out for the ticked sowings, however long ago it was drawn, so long as the cross itself hasn't changed. That the sowings take the lowest free rows is only tested.
- A cross's best verdict is the one that it would have with both parents sown on every weekday left, and no sowings on those days can do better. That the page says "could improve" just when that beats its verdict is only tested.

For putting off a day (share/put_off.stet, src/sowing_days.stet and src/as_previewed.stet):
- It goes through only if the list that the manager saw has just that day's planned, unclaimed sowings in that season, each once, with their present rows and dates. The new date is later than the old, hasn't passed, and is one of the season's sowing days.
- Each listed sowing then has the new date and its old row, and any request to move it has ended. The history gains as many lines as sowings were moved, she's sent that number, and nothing else has changed.
- If nothing else has changed since the preview, each cross then has the standing that was worked out for it. The days on offer, and the date that the dialog starts with, are only tested.

For a breeder's private note (src/privacy.stet):
- Writing, changing or deleting it makes no difference to anyone else's plan, proposals, seasons, history, name or notes, or to the reply when they save a note. That includes refusals, but not timing. Saving a note changes no other table.
- The compiler checks that only the two exports that read and save a note can look inside one. That no other route's reply depends on whether there is one is only tested, by playing a scene with a note and without.

## What's checked as it runs, or only tested
- The store refuses each save that would put two living sowings in a row, give two of a season's varieties one name, or enter a breeder's cross twice.
- src/model.tests compares the server with a model of the rules for sowings, claims and putting off a day, one request at a time and three at once. src/variety_model.tests does the same for changes to a claimed variety and their notices. They and the other race tests each try about 200 generated cases.
- That a proposal is never worse than following the suggestion, doesn't stop early and is in order is tested on generated plans of four varieties, against a slow model (share/planner.tests). That its search ends is only tested too.
- Everything else is only tested: signing in, invitations and roles, the wording of refusals, lost replies, restarts, and all that the page draws. The scenes read back the page's figures, but not how it looks, except that a few use Chromium to check that the season's form and Put off a day aren't cut off on a phone, nor the timeline's flowering dates at any margin. test/large.sh runs a season of 500 rows through the built server, corrects a variety under 500 claims, and puts off a day of 500 sowings. It also accepts proposals of 200 and 500 rows, and fails if the first, for 60 varieties and 150 crosses, takes 5 seconds to draw.

## Reading the code
- share/ has the arithmetic, which needs no server. Start at flowering.stet, and go on to coverage.stet, advice.stet and planner.stet.
- src/ is the server. state.stet has the saved data, rules.stet what every change has to keep, and access.stet who may do what. The scenes in its .tests files start from nursery.tests.
- site/src/ is the page, with a file for each screen.

The page uses Stet's look, data table, dialogs, menus, toasts and tooltips. It leaves these parts:
- extra/zoomable would scale the timeline's labels along with its days, so the timeline has two ranges instead.
- extra/sortable puts rows in order, but a sowing's row is a place in the field. For the same reason the rows are tiles, and not a data table.
- The combobox isn't used for varieties, since a phone's own picker suits a season's short list. Nor is its MultiSelect for the weekdays, since all seven fit as boxes to tick.
- A proposal's sowings aren't a data table. Their order decides their rows, so they can't be sorted, and none may be filtered or folded out of sight while it's ticked. Nor are those that Put off a day lists, since a press moves them all, and so all have to be in sight.
- widgets/tabs isn't used for a season's screens, since each has an address and is reached by a link.

## Putting it online
Stet's pages are experimental, and `stet doc KNOWN.pages` lists their known bugs.

For a hosting service, run `stet release --verify --target x86_64-linux-gnu` and then `stet deploy docker`, which adds a Dockerfile and out/backup. Ship everything in out/, and give it these settings. `stet doc DEPLOY BACKUPS` has the rest.
- HOST=0.0.0.0 serves other machines, and PORT is 8080 by default. HOSTS lists the names that people call it by, separated by commas, such as notes.example.com or a router's nas.lan or nas.fritz.box. The server refuses any other, apart from an address or a local name such as localhost.
- STET_BEHIND_PROXY=https says that a proxy in front of it handles TLS. With no proxy, as on a local network, set it to `none`. Passwords and cookies then travel unencrypted.
- DATA is the folder that it saves in, which has to be on a disk that lasts. After the first start, set DATA_THERE=1, so that it won't start empty if that disk is missing. Back it up with `out/backup --from FOLDER --to NEW_FOLDER`, and never with cp.
- ADMIN_EMAIL and ADMIN_PASSWORD add an admin. Use an address that's yours, since its mail can reset the password. If no admin can sign in, a new address adds another, who is called Admin 2 if Admin is taken.
- SMTP is the mail relay's HOST:PORT, and SMTP_LOGIN is user:password@HOST if it needs a login. MAIL_FROM is the sender's address, and SITE_URL is where a mail's links lead.

A release won't start on data in which two of a season's varieties have names that it takes for the same. It changes nothing, and logs their ids. Rename or remove one of them in the release that saved them.

A release from before seasons had weekdays refuses the data that this one saves, so take a backup first if you may want to go back.
