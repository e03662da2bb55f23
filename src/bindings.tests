import test_tabs { BrowserTab, css }
import server/scenarios { TestClient, anonymous }
import ./account { joined, signed_in }
import ./main { play }
import ./people { invited }
import ./sample_shop { perfect, saddle }

with scenarios

// Sends JSON, since most of these numbers wouldn't fit in a Binding.
fn may_add(estimator: TestClient, sizes: (Int, Int, Int), setup: Str, per_copy: Str) -> Bool {
  (step, fewest, most) = sizes
  body = """
    \{"binding": \{"name": "Wire {step} {fewest} {most} {setup} {per_copy}", "terms": \{
      "sizes": \{"step": {step}, "fewest": {fewest}, "most": {most}},
      "setup_cost": {setup}, "copy_cost": {per_copy}}}}
    """
  status = estimator.post("/_calls/bindings/add", body).status()
  expect status == 200 or status == 400
  status == 200
}

test "a binding's limits are multiples of its step, in order" {
  play(() => {
    estimator = signed_in("admin")
    for sizes in [(4, 8, 60), (1, 1, 1_000), (32, 32, 32)] {
      expect may_add(estimator, sizes, "15", "0.20")
    }

    for sizes in [
      (4, 10, 60), (4, 8, 62), (4, 64, 8), (0, 8, 60), (33, 33, 66), (4, 0, 60), (4, 8, 1_004),
    ] {
      expect not may_add(estimator, sizes, "15", "0.20")
    }
  })
}

test "a binding's costs are whole cents, and may be nothing" {
  play(() => {
    estimator = signed_in("admin")
    expect may_add(estimator, (4, 8, 60), "0", "0")
      and may_add(estimator, (4, 8, 60), "100000", "1000")
    for (setup, per_copy) in [
      ("-1", "0"), ("100000.01", "0"), ("0", "-0.01"), ("0", "1000.01"), ("0", "0.205"),
    ] {
      expect not may_add(estimator, (4, 8, 60), setup, per_copy)
    }
  })
}

test "a customer is sent each binding's name and sizes, and can't see its costs or change it" {
  play(() => {
    ann = joined("ann")
    id = signed_in("admin").send(Server.bindings.add(saddle))
    expect ann.post_call(Server.bindings.offered()).body
      == `[{"id":"` + id + `","name":"Saddle stitch","sizes":{"step":4,"fewest":8,"most":60}}]`

    expect ann.send(Server.bindings.list()) fails e and e.kind is :forbidden
    expect ann.send(Server.bindings.add(perfect)) fails e and e.kind is :forbidden
    expect ann.send(Server.bindings.update(id, Edit.of(saddle, perfect))) fails e
      and e.kind is :forbidden
    expect ann.send(Server.bindings.remove(Seen.of(ListedBinding { id, binding: saddle }))) fails e
      and e.kind is :forbidden
    expect anonymous().send(Server.bindings.offered()) fails e and e.kind is :signed_out
  })
}

test "an old screen can't overwrite or remove a binding that has changed, or bring one back" {
  play(() => {
    (admin, (eve, _)) = (signed_in("admin"), invited("eve", :estimator))
    id = admin.send(Server.bindings.add(saddle))
    _ = eve.send(Server.bindings.update(id, Edit.of(saddle, perfect)))

    renaming = Server.bindings.update(id, Edit.of(saddle, Binding { ..saddle, name: "Stapled" }))
    expect admin.send(renaming) fails e and e.code == "changed_elsewhere"
    as_it_was = Seen.of(ListedBinding { id, binding: saddle })
    expect admin.send(Server.bindings.remove(as_it_was)) fails e and e.code == "changed_elsewhere"
    expect admin.send(Server.bindings.list()) == [ListedBinding { id, binding: perfect }]

    eve.send(Server.bindings.remove(Seen.of(ListedBinding { id, binding: perfect })))
    expect admin.send(renaming) fails e and e.kind is :not_found
  })
}

// ## Through the page

fn fill_in_saddle(tab: BrowserTab) {
  tab.click("Add a binding")
  tab.type("Name", "Saddle stitch")
  tab.type("Page step", "4")
  tab.type("Fewest pages", "8")
  tab.type("Most pages", "60")
  tab.type("Setup cost ($)", "15")
  tab.type("Cost per copy ($)", "0.20")
}

test "an estimator adds a binding, changes it and removes it" with test_tabs {
  play(() => {
    tab = invited("eve", :estimator).0.open_tab("/")
    tab.click("Bindings")
    expect tab.is_visible("No bindings yet")
    fill_in_saddle(tab)
    tab.click("Save")
    expect tab.texts(css("tbody tr")) == ["Saddle stitch 4 8 60 $15.00 $0.20"]

    tab.click("Edit Saddle stitch")
    tab.type("Most pages", "1000")
    tab.click("Save")
    expect tab.texts(css("tbody tr")) == ["Saddle stitch 4 8 1,000 $15.00 $0.20"]

    tab.click("Remove Saddle stitch")
    tab.click("Remove")
    expect tab.is_visible("No bindings yet")
  })
}

test "a binding that makes no sense is explained" with test_tabs {
  play(() => {
    (label, typed, message) = each(
      ("Name", "unbound", "That name is kept for booklets with no binding."),
      ("Name", "", "Enter a name."),
      ("Page step", "33", "Enter a step from 1 to 32 pages."),
      ("Fewest pages", "10", "have to be multiples of the step"),
      ("Fewest pages", "64", "with the fewest no higher"),
      ("Cost per copy ($)", "1000.01", "Enter a cost from 0 to 1,000."),
      ("Cost per copy ($)", "0.205", "decimal places"),
    )
    estimator = signed_in("admin")
    tab = estimator.open_tab("/bindings")
    fill_in_saddle(tab)
    tab.type(label, typed)
    tab.click("Save")
    expect tab.has_text(css("dialog"), message) and tab.value("Most pages") == "60"
    expect estimator.send(Server.bindings.list()).is_empty()
  })
}

test "an estimator's links fit beside their account, on a phone or a tablet" with test_tabs {
  play(() => {
    tab = signed_in("admin").open_tab("/bindings")
    for width in [320, 769, 900, 1_056] {
      tab.resize(width, 800)
      expect not tab.overflows_horizontally(css("html"))
      expect not tab.bounding_box("People").overlaps(tab.bounding_box("Your account"))
    }
  })
}
