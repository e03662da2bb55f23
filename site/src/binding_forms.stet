// The dialogs that add a binding and edit one.
import editing { Draft }
import widgets/dialog { Dialog }
import ../../src/bindings { Binding, ListedBinding }
import ./layout { Field }
import ./rate_list_parts { FormContents }

pub view NewBindingDialog(on.close) {
  var draft = Draft<Binding>.blank()

  <Dialog aria-label="New binding" on.close={on.close()}>
    <form
      edits={edit @draft}
      key={1}
      on.submit={
        _ = await Server.bindings.add(form)
        on.close()
      }
    >
      <BindingFields title="New binding" binding={edit @draft} on.cancel={on.close()}/>
    </form>
  </Dialog>
}

pub view EditBindingDialog(listed: ListedBinding, on.close) {
  var draft = Draft.of(listed.binding)

  <Dialog aria-label="Edit binding" on.close={on.close()}>
    <form
      edits={edit @draft}
      key={listed.id}
      on.submit={
        await Server.bindings.update(listed.id, form)
        on.close()
      }
    >
      <BindingFields title="Edit binding" binding={edit @draft} on.cancel={on.close()}/>
    </form>
  </Dialog>
}

view BindingFields(title: Str, edit binding: Draft<Binding>, on.cancel) {
  <FormContents title={title} on.cancel={on.cancel()}>
    <Field label="Name" value={edit @binding.name} required autofocus/>
    <Field label="Page step" inputmode="numeric" value={edit @binding.terms.sizes.step} required/>
    <div class="field-row">
      <Field
        label="Fewest pages"
        inputmode="numeric"
        value={edit @binding.terms.sizes.fewest}
        required
      />
      <Field
        label="Most pages"
        inputmode="numeric"
        value={edit @binding.terms.sizes.most}
        required
      />
    </div>
    <div class="field-row">
      <Field
        label="Setup cost ($)"
        inputmode="decimal"
        value={edit @binding.terms.setup_cost}
        required
      />
      <Field
        label="Cost per copy ($)"
        inputmode="decimal"
        value={edit @binding.terms.copy_cost}
        required
      />
    </div>
    <p class="muted">
      "A booklet's pages round up to the step. Setup is charged once for a job, and the cost per copy for every copy printed, spares included."
    </p>
  </FormContents>
}
