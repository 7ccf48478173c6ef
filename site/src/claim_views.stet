// Who has claimed a sowing, and the button that claims or releases it.
import avatar { Avatar }
import calls
import icons { Icon }
import ../../share/plan { Sowing }
import ../../share/words
import ../../src/claims

pub view ClaimButton(sowing: Sowing) {
  live decision = calls.deciding_on(sowing.claim_facts())
  live row = sowing.placement.row

  if sowing.is_claimed_by_me() {
    <button aria-label="Release row {@row}" on.click={await Server.claims.release(sowing.id)}>
      <Icon name={icons.lock_open}/>
      "Release"
    </button>
  } else if sowing.stage != :lost {
    <button aria-label="Claim row {@row}" on.click={await Server.claims.add(@decision.seen)}>
      <Icon name={icons.lock}/>
      "Claim"
    </button>
  }
}

// A padlock and the claimants' initials, for where there's little room.
pub view Claimants(sowing: Sowing) {
  if not sowing.claimants.is_empty() {
    label: Text = "Claimed by {words.list(sowing.claimant_names())}"
    <span class="claimants" role="img" aria-label={label} data-tip={label}>
      <Icon name={icons.lock}/>
      for i, claimant in sowing.claimants key i {
        if i < 3 { <Avatar name={claimant.name}/> }
      }
      if sowing.claimants.size > 3 { "+{sowing.claimants.size - 3}" }
    </span>
  }
}

pub view ClaimList(sowing: Sowing) {
  <section class="stack">
    <h3>"Claims"</h3>
    if sowing.claimants.is_empty() {
      <p class="muted">
        "Nobody has claimed this."
        if sowing.stage == :planned { " If you do, it can't be moved until you release it." }
      </p>
    }
    <ul class="claim-list">
      for i, claimant in sowing.claimants key i {
        <li class="row">
          <Avatar name={claimant.name}/>
          <span class="name">
            {claimant.name}
            if claimant.is_me { " (you)" }
          </span>
        </li>
      }
    </ul>
    <div><ClaimButton sowing={sowing}/></div>
  </section>
}
