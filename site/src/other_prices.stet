// What a request as asked would cost in the other bindings.
import ../../src/pricing { OtherPrice }
import ./words { dollars }

pub view OtherPrices(others: List<OtherPrice>) {
  if others.is_empty() { return }

  <div class="stack other-prices">
    <h2>"As you asked, in other bindings"</h2>
    <ul class="list">
      for other in others key other.name {
        <li><div>{other.name}</div><strong>{dollars(other.price)}</strong></li>
      }
    </ul>
  </div>
}
