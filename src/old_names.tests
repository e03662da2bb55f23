// Presses and bindings that an earlier release saved, under names that would now be refused.
import calls { Edit }
import test_tabs { css }
import server/members
import server/private_rows { Private }
import server/saved_state
import server/scenarios { becomes_true }
import ./account { joined, signed_in }
import ./bindings
import ./main { play_with }
import ./presses { Press }
import ./roles { Role }
import ./sample_shop { digital, offset, roomy_program, saddle }
import ./screen_helpers { ask_and_open, expect_all_in_reach }
import ./state { database }

with scenarios

const long_name = "a".repeat(5_000)

const binding_names: List<Text> = [
  long_name,
  "Saddle stitch",
  "Saddle stitch\u{200b}",
  "Unbound\u{200b}",
  "Removed binding",
]

// Saves the old rows as the first admin is added, since no export would take them.
fn old_shop() {
  with saved_state.Store = database.open(state.store_options) {
    members.add_admin_from_env_with(
      "ADMIN_EMAIL",
      "ADMIN_PASSWORD",
      database,
      Role.admin.rank(),
      (draft, _) => {
        for index, name in binding_names {
          draft.state.bindings.insert("{index}", Private(state.shop, state.Binding {
            name,
            terms: saddle.terms,
          }))
        }

        for (name, rates) in [("Digital", digital.rates), ("Digital\u{200b}", offset.rates)] {
          draft.state.presses.insert(name, Private(state.shop, state.Press { name, rates }))
        }
      },
    )
  }
}

fn upgraded() -> u8 {
  old_shop() catch error { panic("the old shop wasn't saved: {error}") }
  main.main()
}

test "each keeps its name when its costs are changed, but can't be given another's" {
  play_with(upgraded, () => {
    estimator = signed_in("admin")
    listed = estimator.send(Server.bindings.list())
    expect listed.map(row => row.binding.name) == binding_names
    for row in listed {
      var changed = copy row.binding
      changed.terms.setup_cost = 25
      expect estimator.send(Server.bindings.update(row.id, Edit.of(row.binding, changed)))
        == changed
      renamed = bindings.Binding { ..changed, name: "SADDLE STITCH" }
      expect estimator.send(Server.bindings.update(row.id, Edit.of(changed, renamed))) fails e
        and e.message == "Another binding has that name."
    }

    for row in estimator.send(Server.presses.list()) {
      var changed = copy row.press
      changed.rates.setup_cost = 25
      expect estimator.send(Server.presses.update(row.id, Edit.of(row.press, changed))) == changed
      renamed = Press { ..changed, name: "DIGITAL" }
      expect estimator.send(Server.presses.update(row.id, Edit.of(changed, renamed))) fails e
        and e.message == "Another press has that name."
    }
  })
}

test "a binding with 5,000 letters takes an order, which is confirmed once it's renamed or removed"
    with test_tabs {
  set_time_limit(5m)
  play_with(upgraded, () => {
    (tab, id) = ask_and_open(joined("ann"), roomy_program("0"))
    tab.resize(390, 844)
    expect_all_in_reach(tab, 844)
    tab.tap("Accept for $612.50")
    expect tab.is_visible("Awaiting confirmation")

    desk = signed_in("admin").open_tab("/bindings")
    if each("rename", "remove") == "rename" {
      desk.click("Edit {long_name}")
      desk.type("Name", "Stapled")
      desk.click("Save")
      expect desk.is_visible("Stapled")
    } else {
      desk.click("Remove {long_name}")
      desk.click("Remove")
    }

    expect desk.count(css("tbody tr"), showing: long_name) == 0
    desk.visit("/orders/{id}")
    expect desk.texts(css(".binding")) == [long_name]
    desk.click("Confirm")
    desk.click("Confirm it")
    expect becomes_true(5s, () => tab.is_visible("Confirmed"))
  })
}
