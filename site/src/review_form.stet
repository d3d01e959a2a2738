// Logging a review.
import icons { Icon }
import time
import widgets/toasts
import ../../src/modules
import ../../src/reviews
import ./form_parts { Field, FormButtons, FormDialog }

// `module_id` is the module that the form starts with, or "" to have the person choose.
pub view LogReviewButton(module_id: Str = "", ...button) {
  var is_open = false

  <button on.click={@is_open = true} ...>
    <Icon name={icons.git_pull_request}/>"Log a review"
  </button>
  if @is_open {
    <ReviewDialog module_id={module_id} on.close={@is_open = false}/>
  }
}

view ReviewDialog(module_id: Str, on.close) {
  var today = time.date(Clock.now())
  live choices = Server.modules.list()

  listed = @choices else return

  <FormDialog title="New review" on.close={on.close()}>
    // allow(unchecked-edit): This only adds a review, and suggests its module and its date.
    <form
      on.submit={
        await Server.reviews.log(form)
        toasts.show("Your review is logged.", kind: :success)
        on.close()
      }
    >
      <label>
        "In module"
        <select name="module_id" value={module_id} required>
          <option value="">"Choose a module"</option>
          for module in listed if not module.is_archived {
            <option value={module.id}>{module.name}</option>
          }
        </select>
      </label>
      <Field
        label="What you reviewed"
        name="subject"
        placeholder="#482 Reject overlong headers"
        required
        autofocus
      />
      <Field label="Link (optional)" name="link" inputmode="url" placeholder="https://"/>
      <Field
        label="Day"
        hint="Days are counted in UTC."
        name="done_on"
        type="date"
        value="{@today}"
        required
      />
      <FormButtons submit="Log review" on.cancel={on.close()}/>
    </form>
  </FormDialog>
}
