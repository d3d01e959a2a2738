// The button with which a maintainer retires themselves.
import widgets/dialog
import widgets/toasts
import ../../src/stepping_down

pub view StepDownButton(module_id: Str, module_name: Str) {
  live label = "Step down from {module_name}"

  action step_down() {
    skip if running

    detail = "You become emeritus here, and can return after logging a new review. If the module can't spare you yet, you wait for a successor first, and that can't be called off."
    if not await dialog.confirm("{@label}?", detail: detail, accept: "Step down") { return }
    match await Server.stepping_down.step_down(module_id) {
      :retired => toasts.show("You're now emeritus in {module_name}.", kind: :success)
      :blocked =>
        toasts.show("{module_name} can't spare you yet, so it has a vacancy.", kind: :warning)
    }
  }

  <button class="small" aria-label={@label} on.click={step_down()}>"Step down"</button>
}
