// A table that has all of its rows is searched on the page.
import test_tabs { BrowserTab, css }
import server/scenarios { wait }
import ../share/booklet { Booklet, Request }
import ./account { joined, signed_in }
import ./call_helpers { answering, place_order }
import ./main { play }
import ./people { invited }
import ./quotes
import ./sample_shop { open_shop, program, program_for, titled }

with scenarios, test_tabs

// Searches for the text of each cell in the first few columns, and gives any that lose their row.
fn not_found_again(tab: BrowserTab, columns: Int) -> List<Text> {
  (rows, cells) = (tab.texts(css("tbody tr")), tab.texts(css("tbody :is(td, th)")))
  expect not rows.is_empty()
  var lost = List<Text>()
  for i, row in cells.chunks(cells.size / rows.size) {
    for text in row[..columns] {
      tab.type("Search", text)
      wait(1s)
      if not tab.texts(css("tbody tr")).has(rows[i]) { lost.push(text) }
    }
  }

  lost
}

test "a quote is found by whatever its row shows, apart from its age" {
  set_time_limit(2m)
  play(() => {
    ann = joined("ann")
    request = Request { ..program.request, booklet: Booklet { pages: 34, copies: 5_000 } }
    _ = ann.send(Server.quotes.ask(program_for(request)))
    if each(true, false) {
      estimator = open_shop()
      _ = place_order(ann, titled("Menu"))
      estimator.send(answering(estimator, place_order(ann, titled("Zine")), :confirm))
      estimator.send(answering(estimator, place_order(ann, titled("Atlas")), :decline))
    }

    expect not_found_again(ann.open_tab("/quotes"), 7) == []
  })
}

test "a person is found by whatever their row shows" {
  set_time_limit(2m)
  play(() => {
    (admin, (_, eve_id)) = (signed_in("admin"), invited("eve", :estimator))
    admin.send(Server.people.set_disabled(eve_id, true))
    admin.send(Server.people.invite("bo", "bo@example.com", :customer))
    expect not_found_again(admin.open_tab("/people"), 4) == []
  })
}
