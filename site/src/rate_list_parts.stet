// What the screens for presses and for bindings share.
import calls { Seen }
import icons { Icon }
import widgets/dialog

// A row's Edit and Remove. `consequence` is shown when they're asked whether to remove it.
pub view RowButtons<T: Copy + Owned + Equal>(
  row: T,
  name: Str,
  consequence: Str,
  on.open,
  on.remove: Seen<T>,
) {
  live decision = calls.deciding_on(row)

  fn remove() {
    if await dialog.confirm("Remove {name}?", consequence, accept: "Remove", is_destructive: true) {
      await on.remove(@decision.seen)
    }
  }

  <button class="ghost icon" aria-label="Edit {name}" on.click={on.open()}>
    <Icon name={icons.pencil}/>
  </button>
  <button class="ghost icon" aria-label="Remove {name}" on.click={await remove()}>
    <Icon name={icons.trash}/>
  </button>
}

// What goes around the fields in each of the four dialogs. Each still has its own form, since a
// form's draft has to be declared beside it, and markup that's passed in can't edit that. One form
// that both adds and edits would need an optional draft, which words its errors differently.
pub view FormContents(title: Str, children: view(), on.cancel) {
  <h2>{title}</h2>
  children()
  <footer>
    <button type="button" on.click={on.cancel()}>"Cancel"</button>
    <button class="primary">"Save"</button>
  </footer>
}
