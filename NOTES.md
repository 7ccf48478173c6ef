# Notes

A *living* sowing is one that hasn't been marked as lost. An *overdue* one is still only planned, for
a day that has passed. A *slip* is a parent flowering early or late.

## Rules that always hold
Who may see and do what:
- Only people who were invited can sign in, and a visitor sees nothing of the plan. Everyone who is
  signed in sees all of every season, except that only its breeder can read a cross's private note.
- A **breeder** enters varieties and crosses, and claims sowings. A **manager** can do that too.
  Only a manager sets up seasons, invites and disables breeders, and plans, moves, removes or marks
  sowings, whether singly, by a proposal or by putting off a day. An **admin** can do all that, and
  gives out roles. Admins can demote or disable each other.
- Nobody enters, changes or withdraws a cross, makes or releases a claim, or enters anything else in
  another's name, not even an admin. Only a variety that a manager copies from another season keeps
  its author.
- Nobody takes, or is invited under, a name that someone else has, even someone who is disabled.
- A variety is changed only by whoever entered it, or by a manager. While someone else claims a
  living sowing of it, nobody renames it, and only a manager changes its days. Only a manager
  renames one that's in someone else's cross, made or not, or that has a living row marked as sown.

The plan:
- A cross has two different parents. It's covered only when living sowings of both share a flowering
  day that hasn't passed. A variety isn't removed while a cross or a sowing uses it.
- No standing depends on overdue sowings without saying so, and no preview lets one come to.
- A suggestion helps as many of the season's crosses as it says, and the slider never says that a
  safe cross is lost at a slip within the margin.
- A claimed sowing keeps its row and its date, and isn't removed, until every claimant has released
  it. Nobody else changes its flowering dates without its claimants being told.
- A sown sowing keeps its date and its row, and is never removed or put back to planned. Only a sown
  one can be lost, and only a living one can be claimed.
- Nothing is marked as sown before its date has come, or planned for a day that has passed.
- A row holds one living sowing at a time. Each sowing stays within its season's rows and sowing
  days, so a season can't be shrunk past one. A season is never deleted.
- Each change to a plan adds a line to its season's history, which says who made it and when. The
  history is never rewritten, and says nothing of notes.
- Accepting a proposal adds exactly the sowings that were ticked, once, or adds none. It alters no
  other, and every cross then stands as it said. As first drawn, leaving out any one of its sowings
  would worsen the verdict of a cross that isn't made.
- Putting off a day moves exactly the sowings that were listed, once, or moves none. Unless
  something else has changed meanwhile, every cross then stands as the preview said.

## Other rules that people will notice
Seasons, varieties and crosses:
- Today is the date in the Philippines. The app opens on the earliest season that still has
  something to sow or to flower.
- Each season has its own varieties, up to 500 rows, a margin of 1 to 7 days, and a last sowing day
  at most 180 days after its first. It has at least one sowing weekday, and starts with all seven.
  Changing them alters no sowing. Suggestions and proposals keep to those that are left, but by hand
  any sowing day will do.
- A variety takes from 30 to 200 days to flower. It stays in flower for 1 to 30, or by default 7.
- Names of varieties or people that differ only in case, spaces, dashes or invisible marks are the
  same, except that any run of spaces and dashes between two digits counts as one break. So
  IR8-1-12, IR8-11-2 and IR8-112 are three varieties. A respelling isn't a rename. Two people whose
  saved names are already the same keep them until they change.
- A refused change to a variety saves no part of itself. It gives the first reason that applies, of
  a claim, a cross and a sown row, names the people or the row, and says what to do.
- A breeder enters each cross once. The reciprocal is another cross, and so is another breeder's.
  Withdrawing a cross deletes its note, but doesn't release its breeder's claims.
- A dialog stays open wherever its variety or season moves to in a list. A sowing's panel stays open
  if someone else removes the sowing, and says so.

Standings:
- A sowing counts in full, even if it's only planned or overdue, through its last day in flower.
  After that it counts for no verdict or suggestion. Once its last shared day is over, a cross that
  isn't made shows "Days passed", and suggestions treat it as not covered.
- A slip moves all of a parent's sowings that haven't finished in the real plan, by the same number
  of days, and neither finishes one nor brings one back. The slider and its shading go by just
  those. The margin is for one parent's slip against the other, so two that slip opposite ways add
  up.
- If a cross would stand differently without the overdue sowings, everyone sees a warning wherever
  that standing is shown, whether it's the present one or one in a preview. It gives the row and due
  date of each of its parents' overdue sowings that hasn't finished, or all of them for "Days
  passed". A cross's page gives it too, beside a sowing that the cross could do without. An overdue
  sowing's claimants get the manager's reminder.
- A preview also lists a warned cross that would keep its standing, if its warning would name a
  further row, or its verdict without the overdue sowings would get worse. It says how the cross
  would then stand without them.
- The timeline gives each sowing's flowering dates in full, at any margin and from 390 pixels up.

Suggestions and proposals:
- A sowing helps a cross that isn't made if it covers it or makes it safe. Ties go to the one that
  covers more crosses, then to more shared days, and then to the earlier date.
- If no one sowing would help, the suggestion is the parent on which the most crosses with neither
  parent left to flower could be built. A cross could be if its other parent can still be sown on
  the weekday that would meet it and start flowering nearest to it.
- A cross's page suggests the best sowing for the season of those that help that cross, and offers
  the other parent's best too. It names the plan's suggestion if that helps more. If no one sowing
  would help the cross, it advises as the plan would if that were the only cross.
- A proposal only adds planned sowings, up to a limit of 1 to all the free rows, which is the
  default. One plan beats another by more crosses covered, then by more safe, and then by fewer
  rows. No one or two more sowings within the limit would improve a verdict. The same plan and limit
  give the same proposal, within 5 seconds for 60 varieties, 150 crosses and 200 free rows.
- A proposal starts all ticked, and its figures follow its ticks. The ticked sowings take the lowest
  free rows, by date and then by variety's name. It lists each unmade cross that still wouldn't be
  safe, and says whether any number of further sowings could improve it. Nothing is saved, or seen
  by others, until it's accepted.
- A proposal doesn't change under its reader. Accepting it is refused, with the reason and the offer
  of a fresh one, if the season's settings, varieties, crosses or sowings, or today's date, aren't
  as when it was drawn. A respelling counts, but claims, requests, notices, notes and a change that
  has been undone don't.

Sowings and claims:
- A sowing can be recorded as already sown on a sowing day that has passed, and an overdue one can
  change its row and keep its date. Marking one as sown on another day than was planned is a move,
  so it waits for the claimants. Marking one as lost doesn't. Its row is then free, and its
  claimants are told until they release it.
- Any date with a planned sowing can be put off, to a later sowing day that hasn't passed. The new
  date starts as the first such sowing weekday, or blank. Each unclaimed planned sowing keeps its
  row, and gets its own line of history. A claimed one stays, and the dialog names who has to
  release it.
- Putting off is refused, with the reason, if the sowings that would move, or their rows or dates,
  aren't as they were listed. So a claim or a release on that day counts, and a rename doesn't.
- Claim is refused once if the row has moved or been marked, or its variety has a new name or other
  days, since it was shown. So is dismissing a notice whose dates have changed again. For Claim and
  for putting off, that includes a change that was drawn in view, since it may not have been read.
- A manager can ask the claimants to release a sowing for a proposed date. That binds nobody, sends
  no mail, and ends when the sowing is sown, removed or given another date. The date may have
  passed, so once the row is released and that date has come, Mark as sown starts blank.
- When a variety's days change, each other claimant of a living row of it gets a notice above the
  plan, which only they see, with its flowering dates before and now. Later changes, even their own,
  leave one notice with the first dates. It goes when the dates are back, the row is released or
  lost, or they dismiss it, which keeps the claim and adds no line of history.
