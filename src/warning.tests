// A customer is told of a new price or binding before they can accept it.
import calls { Seen }
import test_tabs { BrowserTab, css }
import server/scenarios { TestClient, wait }
import ./account { joined }
import ./main { play }
import ./presses { Press }
import ./rates { Rates }
import ./sample_shop { offset, open_shop, set_offset_setup }
import ./taking_extras { open_quote, picked, spares }

with scenarios, test_tabs

const accept = css("aside form button")
const was_470 = "The shop's prices have changed. This was $470.00."

fn warnings(tab: BrowserTab) -> List<Text> { tab.texts(css("aside form .warning")) }

// Presses Accept until that works, and returns how many presses it took.
fn presses_to_accept(tab: BrowserTab) -> Int {
  for count in 1..=3 {
    wait(2s)
    tab.click(accept)
    if tab.is_visible("Awaiting confirmation") { return count }
    expect tab.has_text(css("aside"), "has changed since")
  }

  panic("Accept never worked")
}

fn remove_presses(estimator: TestClient) {
  for listed in estimator.send(Server.presses.list()) {
    estimator.send(Server.presses.remove(Seen.of(listed)))
  }

  wait(3s)
}

test "taking the spare copies keeps the warning of a new price, and the next press is stopped" {
  play(() => {
    estimator = open_shop()
    (tab, _) = open_quote(joined("ann"))
    set_offset_setup(estimator, 210)
    wait(3s)
    tab.click(spares)
    expect picked(tab) == "34 pages × 750 copies, Unbound, $480.00" and warnings(tab) == [was_470]
    expect presses_to_accept(tab) == 2
    expect picked(tab) == "34 pages × 750 copies, Unbound, $480.00"
  })
}

test "a new price after a spell with none is warned of, and the next press is stopped" {
  play(() => {
    estimator = open_shop()
    (tab, _) = open_quote(joined("ann"))
    remove_presses(estimator)
    dear = Press { ..offset, rates: Rates { ..offset.rates, setup_cost: 900 } }
    _ = estimator.send(Server.presses.add(dear))
    wait(3s)
    expect picked(tab) == "34 pages × 520 copies, Unbound, $1,170.00" and warnings(tab) == [was_470]
    expect presses_to_accept(tab) == 2
  })
}
