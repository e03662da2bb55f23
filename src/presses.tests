import test_tabs { BrowserTab, css }
import server/scenarios { anonymous }
import ./account { joined, signed_in }
import ./main { play }
import ./people { invited }
import ./sample_shop { digital, offset, open_shop }

test "an estimator sees each press and its rates" with scenarios, test_tabs {
  play(() => {
    estimator = signed_in("admin")
    for press in [offset, digital] { _ = estimator.send(Server.presses.add(press)) }
    tab = estimator.open_tab("/presses")
    expect tab.texts(css(".rate-list tbody tr"))
      == ["Digital $20.00 $0.100 4 25", "Offset $200.00 $0.120 16 250"]
  })
}

test "customers and visitors can't see or change the presses" with scenarios {
  play(() => {
    ann = joined("ann")
    id = signed_in("admin").send(Server.presses.add(offset))
    expect ann.send(Server.presses.update(id, Edit.of(offset, digital))) fails e
      and e.kind is :forbidden
    expect ann.send(Server.presses.remove(Seen.of(ListedPress { id, press: offset }))) fails e
      and e.kind is :forbidden
    expect ann.send(Server.presses.list()) fails e and e.kind is :forbidden
    expect ann.send(Server.presses.add(digital)) fails e and e.kind is :forbidden
    expect anonymous().send(Server.presses.list()) fails e and e.kind is :signed_out
  })
}

fn fill_in_riso(tab: BrowserTab) {
  tab.click("Add a press")
  tab.type("Name", "Riso")
  tab.type("Setup cost ($)", "12.50")
  tab.type("Cost per sheet ($)", "0.045")
  tab.type("Pages per sheet", "8")
  tab.type("Batch size", "50")
}

test "an estimator adds a press, changes it and removes it" with scenarios, test_tabs {
  play(() => {
    tab = invited("eve", :estimator).0.open_tab("/presses")
    expect tab.is_visible("No presses yet")
    fill_in_riso(tab)
    tab.click("Save")
    expect tab.texts(css(".rate-list tbody tr")) == ["Riso $12.50 $0.045 8 50"]

    tab.click("Edit Riso")
    tab.type("Batch size", "100")
    tab.click("Save")
    expect tab.texts(css(".rate-list tbody tr")) == ["Riso $12.50 $0.045 8 100"]

    tab.click("Remove Riso")
    tab.click("Remove")
    expect tab.is_visible("No presses yet")
  })
}

test "a rate that makes no sense is explained" with scenarios, test_tabs {
  play(() => {
    (label, typed, message) = each(
      ("Setup cost ($)", "-1", "Enter a setup cost from 0 to 100,000."),
      ("Cost per sheet ($)", "0", "Enter a cost from 0.001 to 1,000."),
      ("Pages per sheet", "0", "Enter from 1 to 128 pages."),
      ("Batch size", "0", "Enter from 1 to 100,000 copies."),
    )
    tab = signed_in("admin").open_tab("/presses")
    fill_in_riso(tab)
    tab.type(label, typed)
    tab.click("Save")
    expect tab.is_visible(message) and tab.value("Name") == "Riso"
  })
}

test "an old screen can't overwrite or remove a press that has changed" with scenarios {
  play(() => {
    (admin, (eve, _)) = (signed_in("admin"), invited("eve", :estimator))
    id = admin.send(Server.presses.add(digital))
    _ = eve.send(Server.presses.update(id, Edit.of(digital, offset)))

    renaming = Edit.of(digital, Press { ..digital, name: "Indigo" })
    expect admin.send(Server.presses.update(id, renaming)) fails e and e.code == "changed_elsewhere"
    as_it_was = Seen.of(ListedPress { id, press: digital })
    expect admin.send(Server.presses.remove(as_it_was)) fails e and e.code == "changed_elsewhere"
    expect admin.send(Server.presses.list()) == [ListedPress { id, press: offset }]
  })
}

test "an estimator tries a job on every press" with scenarios, test_tabs {
  play(() => {
    tab = open_shop().open_tab("/presses")
    rows = css(".comparison tbody tr")
    expect tab.texts(rows) == ["Offset Cheapest 2 2 1,000 $320.00", "Digital 8 20 4,000 $420.00"]
    tab.type("Copies", "90")
    expect tab.texts(rows) == ["Digital Cheapest 8 4 800 $100.00", "Offset 2 1 500 $260.00"]
  })
}
