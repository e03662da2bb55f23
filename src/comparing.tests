// A customer compares the versions of an open quote, through the page.
import test_tabs { css }
import server/scenarios { becomes_true }
import ./account { joined }
import ./main { play }
import ./sample_shop { open_shop, program }
import ./screen_helpers { ask_and_open }

with scenarios, test_tabs

test "a quote shows its suggestions, and the grid of nearby prices" {
  play(() => {
    _ = open_shop()
    (tab, _) = ask_and_open(joined("ann"), program)
    expect tab.texts(css(".choice")) == [
      "As you asked 34 pages × 520 copies $470.00",
      "More for the same money 38 pages × 600 copies 4 more pages, 80 more copies $470.00 Same price",
      "Trim the pages 32 pages × 600 copies 2 fewer pages, 80 more copies $380.00 Save $90.00",
      "Trim the quantity 38 pages × 500 copies 4 more pages, 20 fewer copies $380.00 Save $90.00",
      "Lowest price 32 pages × 500 copies 2 fewer pages, 20 fewer copies $320.00 Save $150.00",
    ]
    expect tab.texts(css("tr")) == [
      "Pages 500 copies 520 copies 600 copies",
      "32 $320.00 Save $150.00 $380.00 Save $90.00 $380.00 Save $90.00",
      "34 $380.00 Save $90.00 $470.00 As you asked $470.00 Same price",
      "38 $380.00 Save $90.00 $470.00 Same price $470.00 Same price",
    ]
    expect (tab.count(css("td .cheaper")), tab.count(css("td .same"))) == (5, 4)
    expect tab.texts(css(".choice .success")) == ["Save $90.00", "Save $90.00", "Save $150.00"]
  })
}

test "picking a version shows what it pays for" {
  play(() => {
    _ = open_shop()
    (tab, _) = ask_and_open(joined("ann"), program)
    tab.click("32 pages × 520 copies for $380.00")
    expect tab.texts(css(".offer > *"))
      == ["32 pages × 520 copies", "Unbound", "$380.00", "$0.731 a copy"]
    expect tab.texts(css("figcaption"))
      == ["No blank pages: every sheet is full.", "You're already paying for 230 spare copies."]

    tab.click(css(".choice strong", text: "Trim the quantity"))
    expect tab.texts(css("figcaption")) == [
      "You're already paying for 10 blank pages in each copy.",
      "No spare copies: every batch is full.",
    ]
    expect tab.attribute("38 pages × 500 copies for $380.00", "aria-pressed") == "true"
    expect tab.texts(css("[aria-pressed=true] strong"))
      == ["Trim the quantity", "$380.00", "$380.00"]
  })
}

test "a customer changes their request, and then deletes it" {
  play(() => {
    _ = open_shop()
    (tab, _) = ask_and_open(joined("ann"), program)
    tab.click("Change request")
    tab.type("Pages", "32")
    tab.click("Save")
    expect tab.texts(css(".total")) == ["$380.00"]
    expect tab.has_text("36 pages × 520 copies for $470.00", "$90.00 more")

    tab.click("Delete")
    tab.click("Delete it")
    expect tab.address() == "/quotes" and tab.is_visible("No quotes yet")
  })
}

test "a quote gets its prices as soon as the shop has presses" {
  play(() => {
    (tab, _) = ask_and_open(joined("ann"), program)
    expect tab.has_text(css("main"), "The shop has no prices yet.")
    _ = open_shop()
    expect becomes_true(5s, () => tab.texts(css(".total")) == ["$470.00"])
  })
}
