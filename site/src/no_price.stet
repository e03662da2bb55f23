// Says why a request has no price.
import ../../src/pricing { Pricing }
import ./words

// The children are shown if the binding isn't the reason, which means that there are no presses.
pub view NoPrice(pricing: Pricing, children: view()) {
  match pricing.binding {
    :removed => <p class="alert warning">
      "The binding that you chose has been removed. Choose another, or Unbound, to get a price."
    </p>
    :bound(shown) if pricing.is_outside_limits => <p class="alert warning">
      "{shown.name} takes {words.sizes(shown.sizes)}. Change the pages or the binding to get a price."
    </p>
    else => children()
  }
}
