// The dialogs that add a press and edit one.
import editing { Draft }
import widgets/dialog { Dialog }
import ../../src/presses { ListedPress, Press }
import ./layout { Field }
import ./rate_list_parts { FormContents }

pub view NewPressDialog(on.close) {
  var draft = Draft<Press>.blank()

  <Dialog aria-label="New press" on.close={on.close()}>
    <form
      edits={edit @draft}
      key={1}
      on.submit={
        _ = await Server.presses.add(form)
        on.close()
      }
    >
      <PressFields title="New press" press={edit @draft} on.cancel={on.close()}/>
    </form>
  </Dialog>
}

pub view EditPressDialog(listed: ListedPress, on.close) {
  var draft = Draft.of(listed.press)

  <Dialog aria-label="Edit press" on.close={on.close()}>
    <form
      edits={edit @draft}
      key={listed.id}
      on.submit={
        await Server.presses.update(listed.id, form)
        on.close()
      }
    >
      <PressFields title="Edit press" press={edit @draft} on.cancel={on.close()}/>
    </form>
  </Dialog>
}

view PressFields(title: Str, edit press: Draft<Press>, on.cancel) {
  <FormContents title={title} on.cancel={on.cancel()}>
    <Field label="Name" value={edit @press.name} required autofocus/>
    <div class="field-row">
      <Field
        label="Setup cost ($)"
        inputmode="decimal"
        value={edit @press.rates.setup_cost}
        required
      />
      <Field
        label="Cost per sheet ($)"
        inputmode="decimal"
        value={edit @press.rates.sheet_cost}
        required
      />
    </div>
    <div class="field-row">
      <Field
        label="Pages per sheet"
        inputmode="numeric"
        value={edit @press.rates.pages_per_sheet}
        required
      />
      <Field label="Batch size" inputmode="numeric" value={edit @press.rates.batch_size} required/>
    </div>
    <p class="muted">
      "Setup is charged once for a job. Count the pages on both sides of a sheet, and a batch in finished copies."
    </p>
  </FormContents>
}
