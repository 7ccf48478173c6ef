# Reviews

## January 8, 2027, at 99fa34a
I found two bugs, both on the page. I saw no saved data lost, and no wrong standing.

Unless it says otherwise, each case starts from `nursery()` in src/nursery.tests, on Mar 1, 2027.
The margin is 3 days, and the last sowing day is Apr 15. Mila is the manager. Ana entered IR64
(85 days), Ben entered N22 (70 days), and each is in flower for 7.

### Bugs
**1. A preview gives no warning when a change would leave a Safe cross resting on an overdue row.**
- Input: Ana wants IR64 × N22. IR64 is planned in row 1 for Mar 1 and in row 3 for Mar 3, and N22 in
  row 2 for Mar 16. On Mar 3, row 1 is overdue, and the cross is Safe with no warning, thanks to
  row 3. Mila opens Put off a day, and chooses to put off Mar 3 to Mar 15.
- Right answer: a warning that the cross would then count on row 1, which was due on Mar 1. NOTES.md
  says that a preview "has that warning too, for the standing now and for the one that would
  follow". If row 1 never went in, this press takes away the cross's only cover.
- What it did: the preview said only "No cross's standing would change, though its shared days
  might." After the press, the plan said "Safe. Counts on row 1, which was due on Mar 1." Row 3's
  Move… and "Without this sowing" are just as silent, and the cross's own page tells Ana, beside
  row 3's Claim button, "This cross could do without it".
- The tickets ask only for the crosses whose standing would change, so this goes by NOTES.md.

**2. Edit variety closes by itself when another variety is added.** This one is small.
- Input: in a season with 60 varieties, open Edit on the last of the 25 on the table's first page,
  and type in Name. From elsewhere, add a variety called Aaa.
- Right answer: the dialog stays, since its variety hasn't changed.
- What it did: in Chromium, the dialog vanished with the edit unsaved, and the variety was no longer
  on that page of the table. A notice quoted what had been typed, which has to be entered again.

### For the owner to decide
The written rules allow each of these, but each could hurt someone.
- **Ana can turn Ben's cross into another one.** Ben wants IR64 × N22, which is Safe, with IR64 sown
  in row 1. He has claimed nothing. Ana changes IR64 to Swarna at 130 days. The row in the ground is
  now Swarna, and his cross is Not covered, with no notice to him. Should being sown, or being in
  someone else's cross, protect a variety as a claim does?
- **Put off a day goes through on a preview that's out of date.** In TICKET.md's season, putting off
  Mar 1 to Mar 3 changes no standing. While that press is on its way, someone moves row 3 to Mar 13,
  which alone is harmless too. Both are saved, and Ana's cross is At risk. A proposal is refused
  after such a change. Should this be?
- **A claimed row that's rained out can't be put right once its claimant has left.** Ben claims a
  row for Mar 1, and his account is disabled. It goes in on Mar 3. Marking it as sown that day, and
  removing it, both get "Ben must release this first."
- **A row that goes in after the last sowing day can't be recorded** until the season is lengthened.
  One that's planned for Apr 15 and sown on Apr 16 gets "This season's sowing days are Feb 20 –
  Apr 15", which doesn't say what to do.
- **"Safe" can count on days that are over.** Both parents flower on May 25–31. On May 31 the cross is
  Safe, and the slider says that it survives IR64 being 3 days early. IR64 would then have finished
  on May 28.
- **Names that look alike are let through.** Ben can rename himself "Аna", with a Cyrillic А, and
  Mila is then told that "Аna must release this first". Full-width "ＩＲ６４" is accepted beside IR64.
- **Lines that differ by a dash between letters are refused.** With IR 72-B-B-1 entered, IR72-BB-1 is
  "already in this season".

### What else I tried
None of this showed a fault.
- In scenes: putting off a day from an offline page after a row was claimed, sown or given other
  days; onto a day that has sowings, with a lost reply and a restart; and under someone's open Move
  or Mark as sown form. A refusal after its panel was closed, and a reload with typing in one row's
  form before opening another's. Pages left open past midnight, which catch up in about a minute.
  Inviting an address that's taken or outranks the inviter, and odd names for varieties.
- On the built server: proposals for 400 random plans, against a separate brute-force model. None had
  a spare sowing or stopped early. Nine for 60 varieties and 150 crosses each took under 0.3 seconds.
  A visitor's calls were refused.
- In Chromium: three dialogs by keyboard, and a season's screens at 390 pixels. With 120 varieties,
  600 crosses and 300 sowings, the plan loaded and a day was put off in under a second each.

## January 9, 2027, at fb236a7
I looked where the last review didn't, and found two more bugs, both on the page. I saw no saved
data lost, and no wrong standing. The code hasn't changed since that review, so its two bugs are
still open. Both cases below start from the same `nursery()`.

### Bugs
**1. On a cross's own page, "Best extra sowing" isn't the one that helps the most crosses.**
- Input: the season has 3 rows. Ana wants IR64 × N22, and Ben wants Azucena × N22. Azucena takes 100
  days, and is in flower for 5. IR64 is planned in row 1 for Mar 1, and Azucena was sown in row 2 on
  Feb 21. Mila opens the page of Ana's cross, and plans the sowing that it suggests.
- Right answer: N22 on Mar 17, as on the plan screen, which makes Ana's cross Safe and covers Ben's.
  SPEC.md asks for the sowing that helps the most crosses, and README.md says that "it helps as many
  crosses as it says, and no other variety or such day would help more".
- What it did: it said "Best extra sowing. N22 on Mar 16. Helps 1 cross." That took the last row, and
  left Ben's cross Not covered, by one day. The card then said "No more sowings are needed." If Ben
  wants IR64 × N22 instead, it says "Helps 1 cross" of a sowing that the plan says helps 2.
- Advice for that cross alone may have been meant. But the card has the same words and button as
  the plan's, and neither it, README.md nor NOTES.md says that it leaves the other crosses out.

**2. The timeline cuts off a sowing's flowering dates.** This one is small.
- Input: Ana wants IR64 × N22. IR64 is planned in row 1 for Mar 7, and N22 in row 2 for Mar 22. She
  opens the cross's page in Chromium, 390 pixels wide.
- Right answer: "May 31 – Jun 6" beside each bar.
- What it did: both read "May 31 – J". With a margin of 7 days they have no dates at all, even at
  1280 pixels. With a margin of 5, a sowing that flowers on Apr 5–11 read "Apr 5–1" at that width.
  The plan screen's timeline does the same.

### For the owner to decide
The written rules allow each of these, but each could hurt someone.
- **A breeder who has left still takes rows.** Ben wants Azucena × Dular and its reciprocal, and his
  account is disabled. With 2 rows free, the proposal spends both on his crosses, and leaves Ana's
  Not covered. It doesn't say that he has left, and not even an admin can withdraw his crosses.
- **Notices in a second season are easy to miss.** While one season has yet to finish flowering, the
  app opens on it. In the next season, Ben's claimed row has new flowering dates and a request to
  release it, and is due to be sown today. Neither the first screen nor the list of seasons tells
  Ben or Mila that anything is waiting there.
- **"Made on" is the day that the button was pressed.** A cross whose parents share May 25–31, and
  which Ana marks as made on Jun 3, reads "Made on Jun 3". She can't give the real day.
- **A private note that's typed but not saved is gone after a reload,** with no question before and
  no notice after. Keeping it off the device is deliberate, but she could be warned.

### What else I tried
None of this showed a fault.
- In Chromium: 80 random plans against a separate model, for the page's standings, shared days,
  reasons, suggestion and slider. None had an overdue row. Also 24 runs of 150 random steps, two
  people editing one season, one note in two tabs, a mistyped year, and the field book with odd names.
- Accounts: an invitation that's repeated, withdrawn or disabled, two admins disabling each other at
  once, and a manager demoted with a dialog open. No note showed after signing out and going Back,
  to the next person at that browser, in a replay of its request by someone else, or in the log.
- Saved data: afab083's and 1f4e792's opened unchanged. Eight kills during 500 saves, four at a time,
  lost and doubled none, and the history's pages had each line once. The server wouldn't start on a
  journal that was cut short, altered, missing or in use.
- About 550 proposals for 60 varieties, 150 crosses and 200 free rows, many with a few parents in
  every cross or 300 sowings already planned. The slowest took 0.7 seconds.
