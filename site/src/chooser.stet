// Where a customer compares the versions of an open quote, and accepts one.
import calls
import ../../share/binding { Sizes }
import ../../share/booklet { Offer, Request }
import ../../src/accepting { Choice }
import ../../src/neighbors { Neighbors }
import ./badges { PriceChangeBadge }
import ./picked_summary { PickedSummary }
import ./price_grid { PriceGrid }
import ./second_press { pause_after_stop }
import ./selection { Selection, Warning }
import ./words { dollars }

// `choice` is none if the grid has moved away from the pick. No other version is put in its place.
pub view Chooser(
  request: Request,
  sizes: Sizes,
  neighbors: Neighbors,
  choice: Choice?,
  edit selection: Selection,
) {
  live offers = neighbors.grid.flat_map(row => row)

  // second_press.stet finds the buttons that it guards by this class.
  <div class="with-aside chooser">
    <div class="stack">
      <div class="choices" role="group" aria-label="Suggested versions">
        <VersionButton
          heading="As you asked"
          offer={neighbors.asked}
          asked={neighbors.asked}
          selection={edit @selection}
        />
        for suggestion in neighbors.suggestions key suggestion.reason {
          <VersionButton
            heading={words.heading(suggestion.reason)}
            offer={suggestion.offer}
            asked={neighbors.asked}
            selection={edit @selection}
          />
        }
      </div>
      if neighbors.suggestions.is_empty() {
        <p class="muted">
          "Nothing in that range costs less. Letting it bend further may find a saving."
        </p>
      }
    </div>
    <aside class="card stack" aria-label="Your choice">
      if choice is some(priced) {
        <div class="stack summary">
          <PickedSummary
            offer={priced.offer}
            binding_name={priced.binding_name}
            sizes={sizes}
            request={request}
            selection={edit @selection}
          />
        </div>
        <AcceptForm key={priced.offer.booklet} choice={priced} selection={edit @selection}/>
      } else {
        <p class="alert warning accept-bar">
          "The shop's prices or your request have just changed. Please pick a version again."
        </p>
      }
    </aside>
    if @offers.size > 1 {
      <div class="stack"><PriceGrid neighbors={neighbors} selection={edit @selection}/></div>
    }
  </div>
}

view AcceptForm(choice: Choice, edit selection: Selection) {
  live pause = pause_after_stop()

  <form
    class="accept-bar"
    on.submit={
      if @selection.press(choice) {
        // allow(unchecked-edit): `press` does deciding_on's job, and outlasts this form.
        await Server.accepting.accept(calls.Seen.of(choice))
      } else {
        @pause.start()
      }
    }
  >
    if @selection.warning(choice) is some(warning) {
      <p class="alert warning" role="status">{wording_of(warning)}</p>
    }
    <p class="recap">
      <strong>"{words.size(choice.offer.booklet)}, {choice.binding_name}"</strong>
      <small class="muted">{words.unused(choice.offer)}</small>
    </p>
    <button class="primary full-width" on.click={@pause.drop_if_double(event)}>
      "Accept for {dollars(choice.offer.price)}"
    </button>
    if @selection.stopped == choice {
      <small id="stopped" class="danger" role="alert" on.mount={Window.scroll_into_view("stopped")}>
        "Not accepted, as this has changed since you picked it. Check it, and press again."
      </small>
    } else {
      <small class="muted">
        "Accepting holds this price. You can withdraw until the shop confirms."
      </small>
    }
  </form>
}

fn wording_of(warning: Warning) -> Text {
  match warning {
    :new_binding(was) =>
      "The binding has changed. This was {was.binding_name}, for {dollars(was.offer.price)}."
    :new_price(was) => "The shop's prices have changed. This was {dollars(was.offer.price)}."
  }
}

view VersionButton(heading: Str, offer: Offer, asked: Offer, edit selection: Selection) {
  <button
    class="plain choice"
    aria-pressed={@selection.pick.version == offer.booklet}
    on.click={@selection.choose(offer.booklet)}
  >
    <span class="what">
      <strong>{heading}</strong>
      <span>{words.size(offer.booklet)}</span>
      if offer != asked {
        <small class="muted">{words.size_change(offer.booklet, asked.booklet)}</small>
      }
    </span>
    <span class="cost">
      <strong>{dollars(offer.price)}</strong>
      if offer != asked { <PriceChangeBadge offer={offer} asked={asked}/> }
    </span>
  </button>
}
