// The fields of a request, for the form that asks for a quote and the one that changes it.
import editing { Draft }
import ../../share/booklet { Bend }
import ../../share/quote { Details }
import ./layout { Field }
import ./words

pub view QuoteFields(edit details: Draft<Details>) {
  <Field
    label="Title"
    placeholder="Spring concert program"
    value={edit @details.title}
    required
    autofocus
  />
  <div class="field-row">
    <Field label="Pages" inputmode="numeric" value={edit @details.request.booklet.pages} required/>
    <BendFields
      unit="pages"
      fewer={edit @details.request.fewer_pages}
      more={edit @details.request.more_pages}
    />
  </div>
  <div class="field-row">
    <Field
      label="Copies"
      inputmode="numeric"
      value={edit @details.request.booklet.copies}
      required
    />
    <BendFields
      unit="copies"
      fewer={edit @details.request.fewer_copies}
      more={edit @details.request.more_copies}
    />
  </div>
  if @details.request.value() is some(request) {
    <p class="muted">"We'll look at {words.range(request)}."</p>
  }
  <div>
    <label>
      "Note for the shop" <textarea placeholder="Optional" value={edit @details.note}></textarea>
    </label>
  </div>
}

view BendFields(unit: Str, edit fewer: Draft<Bend>, edit more: Draft<Bend>) {
  <Field
    label="Could drop"
    aria-label="Could drop ({unit})"
    inputmode="numeric"
    value={edit @fewer}
    required
  />
  <Field
    label="Could add"
    aria-label="Could add ({unit})"
    inputmode="numeric"
    value={edit @more}
    required
  />
}
