// The frame that every form in a dialog has.
import widgets/dialog

// `label` names the dialog to a screen reader, and `confirm` is the text of the button that sends
// it. Any other attribute, such as `on.submit`, goes to the form.
pub view FormDialog(
  label: Str,
  confirm: Str,
  is_destructive: Bool = false,
  is_wide: Bool = false,
  on.close,
  children: view(),
  ...form,
) {
  <dialog.Dialog aria-label={label} class.wide-dialog={is_wide} on.close={on.close()}>
    <form ...>
      children()
      <footer>
        <button type="button" on.click={on.close()}>"Cancel"</button>
        <button class={if is_destructive { "danger" } else { "primary" }}>
          {confirm}
        </button>
      </footer>
    </form>
  </dialog.Dialog>
}
