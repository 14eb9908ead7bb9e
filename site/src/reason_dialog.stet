// Asks for the reason that goes on the record.
import widgets/dialog
import ../../src/desk { Reason }

// `children` says what will happen. The dialog closes once `on.confirm` has succeeded.
pub view ReasonDialog(
  title: Str,
  hint: Str,
  accept: Str,
  is_destructive: Bool = false,
  children: view(),
  on.confirm: Reason,
  on.close,
) {
  fn confirm(reason: Reason) { await on.confirm(reason) }

  <dialog.AlertDialog aria-label={title} on.close={on.close()}>
    // A reason is private, and the office's computers may be shared.
    <form
      data-never-store=""
      on.submit={
        await confirm(form)
        await on.close()
      }
    >
      <h2>{title}</h2>
      children()
      <div class="no-print">
        <label>"Reason" <textarea name="reason" autofocus></textarea></label>
      </div>
      <small class="muted">{hint}</small>
      <footer>
        <button type="button" on.click={on.close()}>"Cancel"</button>
        <button class={if is_destructive { "danger" } else { "primary" }}>
          {accept}
        </button>
      </footer>
    </form>
  </dialog.AlertDialog>
}
