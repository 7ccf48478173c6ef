# Same Day

Same Day is a web app for planning the sowings in a rice nursery that several breeders share. Two varieties can be crossed only while both are in flower, so a slow one has to be sown before a quick one. The app works out when.

Breeders enter their varieties and the crosses that they want. The nursery manager plans dated sowings in the season's rows. The app draws the flowering periods, suggests the extra sowing that would help the most crosses, and gives each cross a verdict:
- A cross is **Not covered** if its parents have no day left on which both will be in flower.
- It's **At risk** if they have one, but would lose it if a parent flowered a few days early or late.
- It's **Safe** if they would still meet. The season's *margin* says how many days to allow.

A cross's *standing* is that verdict, unless it has been made or its shared days have passed.

A breeder claims the sowings that they're counting on, and nobody can move those until they're released. The manager sees what a move would do before she makes it. She can also have the app propose a whole plan, or put off a day that's rained out. NOTES.md has the detailed rules.

## Starting it
The app is written in Stet, and needs Node 22.15 or later. Run this in the project's folder:

    ADMIN_EMAIL=you@example.com ADMIN_PASSWORD=a-long-password stet run --watch

Open http://127.0.0.1:8081, and sign in with that address and password. You're then an admin, who can do all that a manager or a breeder can.

## A first cross
1. Press **New season**, and name it Trial. Make tomorrow the first sowing day, and the day four weeks after that the last. Enter 6 rows, leave the rest as it is, and press **Save**.
2. Go to **Varieties**, and press **Add a variety**. Name it IR64, enter 85 days to flowering, and press **Save**. Add N22 in the same way, with 70 days.
3. Go to **Crosses**, and press **Add a cross**. Choose IR64 as the female parent and N22 as the male, and press **Add**. The cross is Not covered, since nothing is planned yet.
4. Go to **Plan**, which suggests sowing IR64 tomorrow. Press **Plan this sowing…**, and then **Add to the plan**.
5. It now suggests sowing N22 15 days after IR64, so that they flower together. Add that in the same way. The cross becomes **Safe**, and "Survives 6 days either way".
6. Go to **Rows**, open row 1, and press **Claim**. The panel says that the sowing can't be moved until it's released by Admin, which is you.

To bring in the managers and breeders, invite them under **People**, in the menu under your name. Nobody can join without an invitation. Until you set up mail, each invitation's link is printed in the server's log.

## Its limits
- The claims of a breeder who has left still hold, and their crosses still count for suggestions and proposals.
- Putting off a day isn't refused after a change to another day, so the crosses may then not stand as its preview said.
- A row that's sown after the last sowing day can't be recorded until the season is lengthened.
- In a sowing's last days in flower, Safe can count on days that are already over.
- Names that only look alike, such as one with a Cyrillic А, are let through. Dashes between letters are ignored, so IR72-B-B and IR72-BB count as one variety.
- Notices, such as that a claimed row has new flowering dates, show only in their own season.
- "Made on" is the day that the button was pressed, which may not be the day of the cross.
- A private note that hasn't been saved is lost on a reload.
- A parent can be renamed while someone has a New cross form open. The form shows the new name, and the press goes through.

## What's proved, and what's only tested
`stet prove --thorough` checks the proofs, and `stet test --thorough --scripts` runs the tests, which need Chromium. The proofs cover calls that return, and trust Stet's store and its sign-in. They stop short of the page. These things are proved:
- No change that's saved breaks a rule in src/rules.stet. For instance, a claimed sowing isn't moved or removed, a sown one keeps its date and its row, only a manager or an admin changes a sowing, and each change to a plan adds to its history.
- The plan that the server sends has each of its season's saved sowings, with the right flowering days. A cross's verdict follows from those days, and comes with a warning just when its standing depends on overdue sowings.
- A sowing that's suggested as helping crosses helps as many as it says. No other on the sowing weekdays that are left would help more, or on a cross's page, none that also helps that cross.
- The preview of adding, moving or removing a sowing lists each cross whose standing would change.
- A proposal keeps to its limit and the season's weekdays, and has no spare sowing. Accepting it adds just the ticked sowings, and each cross that hasn't changed then stands as it said.
- Putting off a day moves just the sowings that were listed. If nothing else has changed, the crosses then stand as the preview said.
- A breeder's private note makes no difference to anyone else's plan, proposals, history or notes.

The rest is only tested:
- Scenes play the real page against the real server. They test what the screens show and send, signing in, roles, the wording of refusals, races and restarts. One follows the example above.
- Slow models check which changes to sowings, claims and varieties go through, and which sowing is suggested in a tie or on an empty plan. They also check that a proposal doesn't stop early, and is never worse than following the suggestions. It needn't be the best possible plan.
- Other tests cover which spellings count as the same name. test/large.sh runs seasons of 500 rows through the built server.

## Working on it
AGENTS.md says where things are in the code.

The page uses Stet's look, data table, dialogs, menus, toasts and tooltips. It leaves these parts:
- extra/zoomable would scale the timeline's labels along with its days.
- extra/sortable puts rows in order, but a sowing's row is a place in the field. For that reason the rows aren't a data table either.
- The sowings in a proposal and in Put off a day aren't a data table, since one press acts on them all, and so all have to stay in sight.
- The combobox isn't needed, since a phone's own picker suits a season's varieties, and the seven weekdays fit as boxes to tick.
- widgets/tabs isn't used for a season's screens, since each has an address of its own.

## Putting it online
Stet's pages are experimental, and `stet doc KNOWN.pages` lists their known bugs.

For a hosting service, run `stet release --verify --target x86_64-linux-gnu` and then `stet deploy docker`, which adds a Dockerfile and out/backup. Ship everything in out/, and give it these settings. `stet doc DEPLOY BACKUPS` has the rest.
- HOST=0.0.0.0 serves other machines, and PORT is 8080 by default. HOSTS lists the names that people call it by, separated by commas, such as notes.example.com or a router's nas.lan or nas.fritz.box. The server refuses any other, apart from an address or a local name such as localhost.
- STET_BEHIND_PROXY=https says that a proxy in front of it handles TLS. With no proxy, as on a local network, set it to `none`. Passwords and cookies then travel unencrypted.
- DATA is the folder that it saves in, which has to be on a disk that lasts. After the first start, set DATA_THERE=1, so that it won't start empty if that disk is missing. Back it up with `out/backup --from FOLDER --to NEW_FOLDER`, and never with cp.
- ADMIN_EMAIL and ADMIN_PASSWORD add an admin. Use an address that's yours, since its mail can reset the password. If no admin can sign in, a new address adds another, who is called Admin 2 if Admin is taken.
- SMTP is the mail relay's HOST:PORT, and SMTP_LOGIN is user:password@HOST if it needs a login. MAIL_FROM is the sender's address, and SITE_URL is where a mail's links lead.

A release won't start on data in which two of a season's varieties have names that it takes for the same. It changes nothing, and logs their ids. Rename or remove one of them in the release that saved them.

A release from before seasons had weekdays refuses the data that this one saves, so take a backup first if you may want to go back.
