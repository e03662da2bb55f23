// A customer asks for a quote, through the page.
import test_tabs { BrowserTab, css }
import server/scenarios
import ../share/booklet { Booklet, Request }
import ../share/quote { Details, reference }
import ./account { joined }
import ./call_helpers { place_order, quote_of }
import ./main { play }
import ./quotes
import ./sample_shop { open_shop, program, titled }

with scenarios, test_tabs

fn fill_in_program(tab: BrowserTab) {
  tab.type("Title", "Program")
  tab.type("Pages", "34")
  tab.type("Could drop (pages)", "6")
  tab.type("Could add (pages)", "4")
  tab.type("Copies", "520")
  tab.type("Could drop (copies)", "50")
  tab.type("Could add (copies)", "80")
  tab.type("Note for the shop", "Matte paper.")
}

test "a request is priced as it's typed, with its blank pages and spare copies" {
  play(() => {
    _ = open_shop()
    tab = joined("ann").open_tab("/")
    expect tab.is_visible("No quotes yet")
    tab.click("New quote")
    fill_in_program(tab)
    expect tab.is_visible("We'll look at 28 to 38 pages and 470 to 600 copies.")
    expect tab.texts(css(".offer > *"))
      == ["34 pages × 520 copies", "Unbound", "$470.00", "$0.904 a copy"]
    expect tab.texts(css("figcaption")) == [
      "You're already paying for 14 blank pages in each copy.",
      "You're already paying for 230 spare copies.",
    ]
    expect (tab.count(css(".leaves .inked")), tab.count(css(".leaves .unused"))) == (34, 14)
    expect tab.attribute(css(".pile .inked"), "style") == "flex-grow: 520;"
    expect tab.attribute(css(".pile .unused"), "style") == "flex-grow: 230;"
    expect tab.is_visible("Better deals nearby")
    expect tab.texts(css("aside li")) == [
      "38 pages × 600 copies Same price",
      "32 pages × 600 copies Save $90.00",
      "38 pages × 500 copies Save $90.00",
      "32 pages × 500 copies Save $150.00",
    ]

    tab.type("Pages", "100")
    expect tab.texts(css(".leaves small")) == ["From page 37"]
      and tab.count(css(".leaves .inked")) == 64
  })
}

test "a request is saved once, whatever the network does" {
  play(() => {
    ann = joined("ann")
    tab = ann.open_tab("/quotes/new")
    fill_in_program(tab)
    expect tab.is_visible("The shop has no prices yet. You can still save your request.")
    tab.set_network(each(:lost_request(1), :lost_reply(1)))
    tab.click("Save and compare")
    scenarios.wait(45s)
    [row] = ann.send(Server.quotes.mine()) else panic("there isn't just one quote")
    expect tab.address() == "/quotes/{row.id}"
    expect quote_of(ann, row.id).details == program
  })
}

test "a number that makes no sense is explained, and isn't priced" {
  play(() => {
    (label, typed, message) = each(
      ("Pages", "0", "Enter from 1 to 1,000 pages."),
      ("Copies", "100001", "Enter from 1 to 100,000 copies."),
      ("Could drop (pages)", "-2", "Enter a number from 0 to 100,000."),
    )
    _ = open_shop()
    tab = joined("ann").open_tab("/quotes/new")
    fill_in_program(tab)
    tab.type(label, typed)
    tab.click("Save and compare")
    expect tab.is_visible(message) and tab.count(css(".offer")) == 0
  })
}

test "a customer's list has just their own quotes, newest first" {
  play(() => {
    (_, ann) = (open_shop(), joined("ann"))
    request = Request { ..program.request, booklet: Booklet { pages: 8, copies: 1_200 } }
    first = ann.send(Server.quotes.ask(program))
    second = ann.send(Server.quotes.ask(Details { title: "Zine", request, note: "" }))
    _ = joined("bo").send(Server.quotes.ask(program))
    expect ann.open_tab("/").texts(css("tbody tr")) == [
      "Zine {reference(second)} 8 1,200 Unbound $260.00 Open now",  // 20 + 2 × 1,200 × 0.10
      "Program {reference(first)} 34 520 Unbound $470.00 Open now",
    ]
  })
}

test "a customer's search finds the quotes that are awaiting confirmation" {
  play(() => {
    (_, ann) = (open_shop(), joined("ann"))
    _ = ann.send(Server.quotes.ask(program))
    _ = place_order(ann, titled("Menu"))
    tab = ann.open_tab("/quotes")
    tab.type("Search", "Awaiting")
    scenarios.wait(2s)
    expect tab.texts(css("tbody a")) == ["Menu"]
  })
}
