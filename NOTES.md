# Notes

## Rules that always hold
Who may see and do what:
- Only people who were invited can sign in, and a visitor sees nothing of the plan.
- Everyone who is signed in sees every season's varieties, crosses, sowings, claims and history.
- Only its breeder can read a cross's private note. A manager or an admin can't.
- A **breeder** enters varieties and crosses, and claims sowings. Only its breeder can change or
  withdraw a cross. A variety is changed only by whoever entered it, or by a manager.
- Nobody claims or releases a sowing, or enters anything, in someone else's name. The one exception
  is a variety that a manager copies from another season, which keeps its author.
- Nobody releases a claim for a breeder who has left, not even an admin. It holds until their
  account is enabled again and they release it.
- Nobody takes, or is invited under, a name that someone else has, even someone who is disabled.
  Names are compared as varieties' are. Two who shared one before this rule keep it until they change.
- A **manager** can do all that a breeder can. Only a manager sets up seasons, and plans, moves,
  removes or marks sowings, puts off a day, or asks for a proposal and accepts it. Managers also
  invite and disable breeders.
- An **admin** can do all that a manager can, and gives out roles.

The plan:
- A cross is covered only when sowings of both parents share at least one flowering day, and
  that day hasn't passed.
- A cross never shows a standing that depends on overdue sowings without saying so.
- No preview lets a cross come to depend on an overdue sowing without saying so.
- Wherever a sowing is suggested, it helps as many of the season's crosses as it says.
- The slider never says that a safe cross is lost at a slip within the season's margin.
- A sowing that has been claimed keeps its row and its date, and can't be removed, until every
  claimant has released it.
- While I claim a living sowing, nobody else makes it another variety. They can't rename its
  variety, not even a manager or an admin, and only those two can change its days to flowering or
  its days in flower.
- No other breeder changes which varieties my cross is between. A breeder can't rename a variety
  that's in someone else's cross, made or not, or that has a living row marked as sown. A manager or
  an admin can, where claims allow.
- While I claim a living sowing, nobody else changes its flowering dates without my being told.
- Once a sowing is marked as sown, its date and its row are fixed, and it's never removed or put
  back to planned. If its plants die it can be marked as lost, and then covers no cross.
- Only a sown sowing can be lost, and only a living one can be claimed.
- Nothing is marked as sown before its date has come, or planned for a day that has passed.
- A row holds one living sowing at a time, and no sowing is in a row that the season doesn't have.
- A cross has two different parents, and a variety isn't removed while a cross or a sowing uses it.
- Each change to a season's plan adds a line to its history, which says who made it and when. The
  history is never rewritten, and says nothing of notes.

A proposal:
- Accepting one adds exactly the sowings that I saw ticked, once, or adds nothing. It never alters a
  sowing that was already there.
- Straight after I accept, every cross stands as the proposal said that it would.
- As first drawn, it uses only rows that crosses need. Leaving out any one of its sowings would
  worsen the verdict of a cross that isn't made.

Putting off a day:
- It moves exactly the sowings that I saw listed, once, or moves none.
- Unless something else has changed meanwhile, every cross then stands as the preview said that it
  would.

## Other rules that people will notice
- Today is the date in the Philippines, wherever the server or the reader is.
- A sowing starts to flower its variety's days after it's sown, and stays in flower for the
  variety's own number of days, which is 7 unless someone says otherwise.
- A variety takes from 30 to 200 days to flower, and stays in flower for 1 to 30.
- The manager sets each season's margin, from 1 to 7 days.
- The manager sets each season's sowing weekdays, at least one. New and saved seasons start with all
  seven. Everyone can see them, and a change goes in the history and alters no sowing.
- Every suggestion and proposal keeps to those weekdays, among the sowing days that are left. By
  hand, a manager can use any sowing day.
- When a parent is early or late, all of its sowings that haven't finished are, by the same number
  of days. The margin is for one parent's slip against the other, so two that slip opposite ways
  add up.
- The timeline gives each sowing's flowering dates in full, with its row, at any margin and from 390
  pixels up.
- The slider goes by the same sowings as the badge and the cross's chart of slips: those that
  haven't finished flowering in the real plan, each counted in full. A slip neither finishes a
  sowing nor brings one back. So a finished sowing's bar stays put, and none of its days is shaded
  while a parent is slipped.
- A planned sowing counts toward coverage, and still does when it's overdue, until it's moved or
  taken out. An overdue sowing's claimants get the reminder that the manager gets.
- If a cross that isn't made would have a worse verdict with all overdue sowings left out, everyone
  sees a warning beside its standing: on the plan, in the list of crosses and on its own page. It
  gives the row and due date of each of its parents' overdue sowings that hasn't finished flowering.
  A preview of a change has that warning too, for the standing now and for the one that would follow.
- A preview also lists a cross that isn't made and would keep its standing, if its warning would
  name a row that it doesn't now, or if its verdict with all overdue sowings left out would get
  worse. It says how the cross would then stand without them.
- Where a cross's page says that it could do without a sowing, it gives the warning that the cross
  would then have.
- "Days passed" has that warning if the cross would otherwise read "Not covered", and then it names
  the overdue sowings that have finished too.
- A sowing counts in full through its last day in flower. After that it counts for no verdict or
  suggestion, so a safe cross can turn to at risk as its earlier sowings finish.
- A cross shows "Days passed" once its last shared day is over, unless its breeder marked it as made.
  Suggestions then treat it as not covered.
- A suggestion helps a cross if it covers it or makes it safe, and made crosses don't count. Ties go
  to the one that covers more crosses, then to more shared days, and then to the earlier date.
- If no one sowing would help, and some crosses have neither parent left to flower, the suggestion
  is the parent that the most of them could be built on. A cross could be if its other parent can
  still be sown on the weekday that would meet it and start flowering nearest to it.
- A cross's own page suggests, of the sowings that would help that cross, the one that helps the most
  crosses in the season, with the same ties. Its other choice is the best such sowing of the other
  parent. It names the plan's suggestion too if that helps more. If no one sowing would help the
  cross, it advises as the plan would if that were the only cross.
- A proposal only adds planned sowings, and may stagger several of one variety. It counts sowings and
  crosses as the suggestion does. Its limit is from 1 to all the free rows, which is the default.
- One plan is better than another if it covers more crosses, then if more are safe, and then if it
  uses fewer rows. A proposal is never worse than following the suggestion within the same limit, and
  no one or two more sowings within the limit would improve a verdict.
- The same plan and limit give the same proposal, within 5 seconds for 60 varieties, 150 crosses and
  200 free rows.
- A proposal's figures follow its ticks. The ticked sowings take the lowest free rows, by date and
  then by variety's name. Nothing is saved, or seen by others, until it's accepted.
- It lists each unmade cross that still wouldn't be safe, and says whether any number of further
  sowings on the weekdays left could improve its verdict, however many rows they'd take.
- A proposal doesn't change under its reader. Accepting it is refused, with the reason and the offer
  of a fresh one, if the season's settings, varieties, crosses or sowings, or today's date, aren't as
  when it was drawn. Claims, requests, notices and notes don't count, and nor does a change that has
  been undone. A respelled variety does. A fresh proposal starts with every sowing ticked.
- Each season has its own rows and varieties. It has up to 500 rows, and its last sowing day is at
  most 180 days after its first. It can't be shrunk past a sowing, and is never deleted.
- A sowing has to be on one of its season's sowing days. It can be recorded as already sown on
  one that has passed, and an overdue one can change its row and keep its date.
- Any date with a planned sowing can be put off, overdue or not. Each of its planned sowings that
  nobody has claimed keeps its row, takes the new date, and gets its own line in the history.
- A claimed one stays, and the dialog names who has to release it. The preview has it staying too.
  If all of the day's are claimed, there's nothing to move.
- The new date is later than the old, hasn't passed, and is one of the season's sowing days, on any
  weekday. It starts as the first sowing weekday that qualifies, or blank if none does.
- Putting off is refused, with the reason, if the sowings that would move, or their rows, sowing date
  or flowering dates, aren't as they were listed. So a claim or a release on that day counts, and a
  renamed variety doesn't. A change to that list that's drawn while she has the day chosen refuses
  her next press too, since it may not have been read.
- Marking a sowing as sown on another day than was planned is a move, so it waits for the claimants.
- A manager can ask the claimants to release a sowing for a proposed date. That binds nobody, and
  ends when the sowing's date changes or it's sown. Claimants see it in the app, and get no mail.
- The proposed date may be one that has passed, for a row that really went in then. So once a row is
  released and that date has come, Mark as sown starts blank, and the manager says which day it was.
- A manager can mark a sown row as lost without waiting for its claimants. Its row is then free,
  and its claimants are told until they release it.
- Names of varieties that differ only in case, spaces, dashes or invisible marks are the same
  variety, except that any run of spaces and dashes between two digits counts as one break. So
  IR8-1-12, IR8-11-2 and IR8-112 are three varieties, and "ir 8 1 12" is the first.
- Claim is refused once if the row has moved or been marked, its variety has been renamed other than
  by a respelling, or its flowering dates have changed, since the breeder's screen showed it. That
  includes a change that was drawn while the Claim button was in view, since it may not have been read.
- A claimed variety can still be respelled, so long as that counts as the same name. A refused
  change names the other claimants, says what to do, and saves no part of itself.
- Being sown, or in someone else's cross, stops only a breeder's rename, and not a respelling or new
  days. The refusal gives the first reason that applies, of a claim, a cross and a sown row.
- When a variety's days change, each claimant but the person who changed them gets a notice above
  the plan for each living row of it that they've claimed, with its flowering dates before and now.
  Only they see it, and it stays until they dismiss it or release the row, or the row is lost.
- After several changes there's one notice, with the dates from before the first. It goes if the
  dates are back as they were. A claimant's own change follows those two rules if they have one open.
- Dismissing a notice keeps the claim, and adds no line to the history. If the dates have changed
  again since the notice was drawn, it's refused once, so that the new ones are read.
- Edit variety, and the question before removing one, stay open wherever their variety is now listed.
- A parent can be renamed while a New cross form is open. The form shows the new name, and the press
  goes through.
- There's no cap on varieties or crosses.
- A breeder enters each cross once. The reciprocal is another cross, and so is another breeder's.
- Withdrawing a cross deletes its note, but doesn't release its breeder's claims.
- The app opens on the earliest season that still has something to sow or to flower.
