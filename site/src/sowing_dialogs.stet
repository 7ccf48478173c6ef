// The two dialogs that each screen with sowings has: a sowing's panel, and the form for a new one.
import ../../share/plan { Plan }
import ./sowing_forms { NewSowingDialog, Prefill }
import ./sowing_sheet { SowingSheet }

pub type SowingDialog = panel(sowing_id: Text) | new_sowing(Prefill)

// A reply may come after its dialog has gone, so each closes only its own kind.
pub view SowingDialogs(plan: Plan, edit open: SowingDialog?) {
  match @open {
    some(:panel(id)) => {
      <SowingSheet plan={plan} id={id} on.close={if @open is some(:panel(_)) { @open = none }}/>
    }
    some(:new_sowing(prefill)) => {
      <NewSowingDialog
        plan={plan}
        prefill={prefill}
        on.close={if @open is some(:new_sowing(_)) { @open = none }}
      />
    }
    none => {}
  }
}
