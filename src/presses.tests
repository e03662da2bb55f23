import test_tabs { css }
import server/scenarios { anonymous }
import ./account { joined, signed_in }
import ./main { play }
import ./sample_shop { digital, offset }

test "an estimator sees each press and its rates" with scenarios, test_tabs {
  play(() => {
    estimator = signed_in("admin")
    for press in [offset, digital] { _ = estimator.send(Server.presses.add(press)) }
    tab = estimator.open_tab("/presses")
    expect tab.texts(css("tbody tr"))
      == ["Digital $20.00 $0.100 4 25", "Offset $200.00 $0.120 16 250"]
  })
}

test "two presses can't have the same name" with scenarios {
  play(() => {
    estimator = signed_in("admin")
    _ = estimator.send(Server.presses.add(digital))
    expect estimator.send(Server.presses.add(Press { ..offset, name: " DIGITAL" })) fails e
      and e.message == "Another press has that name."
  })
}

test "customers and visitors can't see or add presses" with scenarios {
  play(() => {
    ann = joined("ann")
    expect ann.send(Server.presses.list()) fails e and e.kind is :forbidden
    expect ann.send(Server.presses.add(digital)) fails e and e.kind is :forbidden
    expect anonymous().send(Server.presses.list()) fails e and e.kind is :signed_out
  })
}
