# Same Day

A rice nursery's shared sowing plan, which staggers parent varieties so that they flower together.

Breeders enter their varieties and the crosses that they want, and claim the sowings that they're counting on. The nursery manager plans dated sowings in the season's rows. The app draws the flowering periods, and calls each cross **safe** (it survives a parent being a few days early or late), **at risk** or **not covered**. It suggests the extra sowing that helps the most crosses, and shows what a move would do before it's made. NOTES.md has the rules, and the questions that the brief leaves open.

## Starting it
It's written in Stet, and needs Node 22.15 or later.

    ADMIN_EMAIL=you@example.com ADMIN_PASSWORD=a-long-password stet run --watch

Open http://127.0.0.1:8081, sign in, and set up a season. Then invite the managers and breeders under People. Nobody can join by themselves. With no mail settings, each invitation's link is printed in the server's log. Admins give roles, and can demote or disable each other.

`stet prove --thorough` and `stet test --thorough --scripts` check it. After a change to the saved types, run `stet accept`.

## What's proved
For every mutation (src/rules.stet):
- A claimed sowing keeps its date, its row and its variety, and isn't removed. Only its claimant makes or releases a claim.
- A sown sowing never changes or goes, except to be marked as lost. Nothing is marked as sown before its date, though working out today's date in the Philippines is only tested.
- Only a manager or an admin changes a season or a sowing. Only its breeder changes a cross or its note. A variety is changed only by whoever entered it, a manager or an admin.
- The history is never rewritten. That each change is written in it is only tested.

For the plan that a page has been sent (share/):
- A cross's verdict is covered exactly when sowings of both parents share a flowering day, and safe exactly when they still would at every slip within the season's margin. Gathering that plan from the saved rows, leaving out lost sowings, and turning verdicts into badges and sentences are only tested.
- The suggested sowing is on a sowing day that's left, and no other variety or day would help more crosses. Picking out a variety's crosses and their partners for that count is only tested, against a slow model. The tie-breaks, and the first sowing for an empty plan, are only tested with examples.

## What's checked as it runs, or only tested
- Each save is refused if it would put two living sowings in a row, put one outside its season's rows or days, or leave a cross or a sowing without its variety.
- The compiler checks that only one function can read a note, and it's proved to open only the note of the user that it's given. A test compares what others are sent with a note and without one.
- Everything else is only tested: signing in, that allowed changes are accepted, the wording of refusals, races, lost replies, restarts, and all that the page draws. test/large.sh runs a season of 500 rows through the built server.

## Reading the code
- share/ has the arithmetic, which needs no server. Start at flowering.stet, and go on to coverage.stet and advice.stet.
- src/ is the server. state.stet has the saved data, rules.stet what every change has to keep, and access.stet who may do what. The scenes in its .tests files start from nursery.tests.
- site/src/ is the page, with a file for each screen.

The page uses Stet's look, data table, dialogs, menus, toasts and tooltips. It leaves these parts:
- extra/zoomable would scale the timeline's labels along with its days, so the timeline has two ranges instead.
- extra/sortable puts rows in order, but a sowing's row is a place in the field. For the same reason the rows are tiles, and not a data table.
- The combobox isn't used for varieties, since a phone's own picker suits a season's short list.
- widgets/tabs isn't used for a season's screens, since each has an address and is reached by a link.

## Putting it online
Stet's pages are experimental, and `stet doc KNOWN.pages` lists their known bugs.

For a hosting service, run `stet release --verify --target x86_64-linux-gnu` and then `stet deploy docker`, which adds a Dockerfile and out/backup. Ship everything in out/, and give it these settings. `stet doc DEPLOY BACKUPS` has the rest.
- HOST=0.0.0.0 serves other machines, and PORT is 8080 by default. HOSTS lists the names that people call it by, separated by commas, such as notes.example.com or a router's nas.lan or nas.fritz.box. The server refuses any other, apart from an address or a local name such as localhost.
- STET_BEHIND_PROXY=https says that a proxy in front of it handles TLS. With no proxy, as on a local network, set it to `none`. Passwords and cookies then travel unencrypted.
- DATA is the folder that it saves in, which has to be on a disk that lasts. After the first start, set DATA_THERE=1, so that it won't start empty if that disk is missing. Back it up with `out/backup --from FOLDER --to NEW_FOLDER`, and never with cp.
- ADMIN_EMAIL and ADMIN_PASSWORD add an admin. Use an address that's yours, since its mail can reset the password. If no admin can sign in, a new address adds another.
- SMTP is the mail relay's HOST:PORT, and SMTP_LOGIN is user:password@HOST if it needs a login. MAIL_FROM is the sender's address, and SITE_URL is where a mail's links lead.
