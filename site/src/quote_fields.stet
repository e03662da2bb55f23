// The fields of a request, for the form that asks for a quote and the one that changes it.
import editing { Draft }
import ../../share/binding { ShownBinding, removed_binding, unbound }
import ../../share/booklet { Bend }
import ../../share/quote { Details }
import ./layout { Field }
import ./words

pub view QuoteFields(edit details: Draft<Details>, offered: List<ShownBinding>) {
  <Field
    label="Title"
    placeholder="Spring concert program"
    value={edit @details.title}
    required
    autofocus
  />
  <BindingField binding_id={edit @details.request.binding_id} offered={offered}/>
  <div class="field-row">
    <Field label="Pages" inputmode="numeric" value={edit @details.request.booklet.pages} required/>
    <BendFields
      unit="pages"
      fewer={edit @details.request.fewer_pages}
      more={edit @details.request.more_pages}
    />
  </div>
  <div class="field-row">
    <Field
      label="Copies"
      inputmode="numeric"
      value={edit @details.request.booklet.copies}
      required
    />
    <BendFields
      unit="copies"
      fewer={edit @details.request.fewer_copies}
      more={edit @details.request.more_copies}
    />
  </div>
  if @details.request.value() is some(request) {
    <p class="muted">"We'll look at {words.range(request)}."</p>
  }
  <div>
    <label>
      "Note for the shop" <textarea placeholder="Optional" value={edit @details.note}></textarea>
    </label>
  </div>
}

view BindingField(edit binding_id: Draft<Text?>, offered: List<ShownBinding>) {
  live chosen = offered.first_where(binding => binding.id == @binding_id.text())

  <div>
    <label>
      "Binding"
      <select aria-label="Binding" value={edit @binding_id}>
        <option value="">{unbound}</option>
        for binding in offered { <option value={binding.id}>{binding.name}</option> }

        // A removed binding stays chosen, so that nothing takes its place.
        if @chosen is none and not @binding_id.text().is_empty() {
          <option value={@binding_id.text()}>{removed_binding}</option>
        }
      </select>
      if @chosen is some(binding) { <small>"It takes {words.sizes(binding.sizes)}."</small> }
    </label>
  </div>
}

view BendFields(unit: Str, edit fewer: Draft<Bend>, edit more: Draft<Bend>) {
  <Field
    label="Could drop"
    aria-label="Could drop ({unit})"
    inputmode="numeric"
    value={edit @fewer}
    required
  />
  <Field
    label="Could add"
    aria-label="Could add ({unit})"
    inputmode="numeric"
    value={edit @more}
    required
  />
}
