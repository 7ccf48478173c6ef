# Notes

## Open questions
- **What happens to the claims of a breeder who has left?** The brief says that every claimant has
  to release a sowing, so nobody can do it for them, not even an admin. Their claims hold for the
  rest of that season, unless their account is enabled again and they release them.
- **Should a claim also freeze its variety's days to flowering?** It doesn't today. Those days are
  an estimate, and correcting them moves no seed. But it does shift the flowering periods that
  claimants rely on, so each correction is written in the season's history.
- **How many is "a few days"?** The manager sets that margin for each season, from 1 to 7 days.

## Rules that always hold
Who may see and do what:
- Only people who were invited can sign in, and a visitor sees nothing of the plan.
- Everyone who is signed in sees every season's varieties, crosses, sowings, claims and history.
- Only its breeder can read a cross's private note. A manager or an admin can't.
- A **breeder** enters varieties and crosses, and claims sowings. Only its breeder can change or
  withdraw a cross. A variety is changed only by whoever entered it, or by a manager.
- Nobody claims or releases a sowing in someone else's name.
- A **manager** can do all that a breeder can. Only a manager sets up seasons, and plans, moves,
  removes or marks sowings. Managers also invite and disable breeders.
- An **admin** can do all that a manager can, and gives out roles.

The plan:
- A cross is covered only when sowings of both parents share at least one flowering day.
- A sowing that has been claimed keeps its row and its date, and can't be removed, until every
  claimant has released it.
- Once a sowing is marked as sown, its date and its row are fixed, and it's never removed or put
  back to planned. If its plants die it can be marked as lost, and then covers no cross.
- Nothing is marked as sown before its date has come.
- A row holds one living sowing at a time, and no sowing is in a row that the season doesn't have.
- A cross has two different parents, and a variety isn't removed while a cross or a sowing uses it.
- The history is never rewritten.
