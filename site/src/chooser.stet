// Where a customer compares the versions of an open quote, and accepts one.
import calls
import ../../share/binding { Sizes }
import ../../share/booklet { Offer }
import ../../share/extras { Pick }
import ../../share/quote { ShownQuote }
import ../../src/accepting
import ../../src/neighbors { Neighbors }
import ./badges { PriceChangeBadge }
import ./picked_summary { PickedSummary }
import ./price_grid { PriceGrid }
import ./words { dollars }

pub view Chooser(
  shown: ShownQuote,
  binding_name: Text,
  sizes: Sizes,
  neighbors: Neighbors,
  edit picked: Pick,
) {
  live offers = neighbors.grid.flat_map(row => row)
  live request = shown.details.request

  <div class="with-aside chooser">
    <div class="stack">
      <div class="choices" role="group" aria-label="Suggested versions">
        <VersionButton
          heading="As you asked"
          offer={neighbors.asked}
          asked={neighbors.asked}
          picked={edit @picked}
        />
        for suggestion in neighbors.suggestions key suggestion.reason {
          <VersionButton
            heading={words.heading(suggestion.reason)}
            offer={suggestion.offer}
            asked={neighbors.asked}
            picked={edit @picked}
          />
        }
      </div>
      if neighbors.suggestions.is_empty() {
        <p class="muted">
          "Nothing in that range costs less. Letting it bend further may find a saving."
        </p>
      }
    </div>
    <aside class="card stack" aria-label="Your choice">
      // The grid can move. No other version is put in the place of the one that's gone.
      if @picked.offer(neighbors.grid, sizes, @request) is some(offer) {
        <div class="stack summary">
          <PickedSummary
            offer={offer}
            binding_name={binding_name}
            sizes={sizes}
            request={@request}
            picked={edit @picked}
          />
        </div>
        <AcceptForm
          key={@picked.version}
          choice={accepting.Choice {
            quote_id: shown.id,
            revision: shown.revision,
            binding_name,
            offer,
          }}
        />
      } else {
        <p class="alert warning in-reach">
          "The shop's prices or your request have just changed. Please pick a version again."
        </p>
      }
    </aside>
    if @offers.size > 1 {
      <div class="stack"><PriceGrid neighbors={neighbors} picked={edit @picked}/></div>
    }
  </div>
}

// If the price or the binding changes while this is on the screen, the next press is stopped, and
// says so.
view AcceptForm(choice: accepting.Choice) {
  live decision = calls.deciding_on(choice)
  var first_price = choice.offer.price
  var first_binding = choice.binding_name

  <form class="in-reach" on.submit={await Server.accepting.accept(@decision.seen)}>
    if choice.binding_name != @first_binding {
      <p class="alert warning" role="status">
        "The binding has changed. This was {@first_binding}, for {dollars(@first_price)}."
      </p>
    } else if choice.offer.price != @first_price {
      <p class="alert warning" role="status">
        "The shop's prices have changed. This was {dollars(@first_price)}."
      </p>
    }
    <p class="recap">
      <strong>"{words.size(choice.offer.booklet)}, {choice.binding_name}"</strong>
      <small class="muted">{words.unused(choice.offer)}</small>
    </p>
    <button class="primary full-width">"Accept for {dollars(choice.offer.price)}"</button>
    <small class="muted">
      "Accepting holds this price. You can withdraw until the shop confirms."
    </small>
  </form>
}

view VersionButton(heading: Str, offer: Offer, asked: Offer, edit picked: Pick) {
  <button
    class="plain choice"
    aria-pressed={@picked.version == offer.booklet}
    on.click={@picked = Pick { version: offer.booklet }}
  >
    <span class="what">
      <strong>{heading}</strong>
      <span>{words.size(offer.booklet)}</span>
      if offer != asked {
        <small class="muted">{words.size_change(offer.booklet, asked.booklet)}</small>
      }
    </span>
    <span class="cost">
      <strong>{dollars(offer.price)}</strong>
      if offer != asked { <PriceChangeBadge offer={offer} asked={asked}/> }
    </span>
  </button>
}
