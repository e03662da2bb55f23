import test_tabs { css }
import server/scenarios { becomes_true, wait }
import ./account { joined, signed_in }
import ./call_helpers { answering, place_order }
import ./main { play }
import ./quotes
import ./sample_shop { open_shop, program, set_offset_setup, titled }

with scenarios

test "each order is in the list for its status, and those that wait are counted" with test_tabs {
  play(() => {
    (estimator, ann, bo) = (open_shop(), joined("ann"), joined("bo"))
    _ = ann.send(Server.quotes.ask(program))
    for title in ["Menu", "Atlas"] {
      estimator.send(answering(estimator, place_order(ann, titled(title)), :confirm))
    }

    estimator.send(answering(estimator, place_order(bo, titled("Poems")), :decline))
    zine = place_order(bo, titled("Zine"))

    tab = estimator.open_tab("/")
    expect tab.address() == "/orders" and tab.texts(css("nav .count")) == ["1"]
    set_offset_setup(estimator, 210)
    guide = place_order(ann, titled("Guide"))
    expect becomes_true(5s, () => tab.texts(css("nav .count")) == ["2"])
    expect tab.texts(css("tbody tr")) == [
      "Zine bo {reference(zine)} 32 500 Unbound $320.00 now",
      "Guide ann {reference(guide)} 32 500 Unbound $330.00 now",
    ]

    tab.click("Confirmed")
    expect tab.texts(css("tbody a")) == ["Atlas", "Menu"]
    tab.click("Declined")
    expect tab.texts(css("tbody a")) == ["Poems"]
    tab.click("Poems")
    expect tab.is_visible("Priced on Offset")
  })
}

test "a new shop's estimator is told to add a press" with test_tabs {
  play(() => {
    tab = signed_in("admin").open_tab("/")
    expect tab.has_text(css("main"), "Nothing is waiting.") and tab.count(css("nav .count")) == 0
    tab.click("add a press")
    expect tab.address() == "/presses"
  })
}

test "orders can be searched, sorted and paged, but open quotes can't be listed" {
  play(() => {
    (estimator, ann, bo) = (open_shop(), joined("ann"), joined("bo"))
    _ = ann.send(Server.quotes.ask(program))
    menu = place_order(bo, titled("Menu"))
    _ = place_order(ann, titled("Zine"))
    set_offset_setup(estimator, 190)
    _ = place_order(bo, titled("atlas"))

    cases: List<(Query, Text)> = [
      (Query { search: "ZINE ann" }, "Zine"),
      (Query { search: reference(menu) }, "Menu"),
      (Query { sort: "-title" }, "Zine Menu atlas"),
      (Query { sort: "customer" }, "Zine Menu atlas"),
      (Query { sort: "price" }, "atlas Menu Zine"),
      (Query { page: 2, page_size: 2 }, "atlas"),
    ]
    for (query, titles) in cases {
      found = estimator.send(Server.order_list.page(:accepted, query))
      expect found.rows.map(row => row.title).join(" ") == titles
    }

    expect estimator.send(Server.order_list.page(:open, Query {})).total == 0
    expect ann.send(Server.order_list.page(:accepted, Query {})) fails e and e.kind is :forbidden
  })
}
