import calls { Edit }
import server/access_test { Customer }
import server/scenarios { Reply, TestClient, anonymous, checkpoint }
import server/two_worlds
import ../share/booklet { Booklet }
import ./account { joined, mailed_code, signed_in }
import ./bindings
import ./call_helpers { place_order, reopening }
import ./main { play }
import ./people { invited }
import ./presses
import ./quotes
import ./rates { CopyCost, Rates, SetupCost, Terms }
import ./reset
import ./sample_shop { catalog, digital, open_shop, program, saddle, titled }

// This fails if a user can see or change what's another's, or use what's only for staff. It finds
// each export by itself.
test "each route keeps users apart" with scenarios {
  set_time_limit(5m)
  access_test.run(play_with_a_binding, set_up_users, [
    :shared("/_calls/account/join"),
    :shared("/_calls/bindings/offered"),
    :shared("/_calls/reset/*"),
  ])
}

// The test above lets a `:shared` route send anything. These play a scene twice, changing only
// a secret, and fail if any route then sends an outsider something different.
test "only estimators can tell what a customer's email address is" with scenarios {
  set_time_limit(5m)
  two_worlds.run(play, worlds => {
    (admin, (bo, _)) = (signed_in("admin"), invited("bo"))
    _ = worlds.secretly_either(
      owner: admin,
      outsiders: [copy bo, anonymous()],
      () => admin.post_call(Server.people.invite("Ann", "ann@example.com", :customer)),
      () => admin.post_call(Server.people.invite("Ann", "amy@example.com", :customer)),
    )
    try_to_edit_a_binding([bo, anonymous()])
  })
}

test "a customer can't tell that another has a quote" with scenarios {
  set_time_limit(5m)
  two_worlds.run(play, worlds => {
    (_, ann, bo) = (open_shop(), joined("ann"), joined("bo"))
    _ = worlds.secretly(
      owner: ann,
      outsiders: [copy bo, anonymous()],
      () => ann.post_call(Server.quotes.ask(program)),
    )
    _ = place_order(bo)
    follow_invitations([bo, anonymous()])
    try_to_edit_a_binding([bo, anonymous()])
  })
}

test "an estimator can't tell that a customer has an open quote, even one that was withdrawn"
    with scenarios {
  set_time_limit(5m)
  two_worlds.run(play, worlds => {
    (_, ann, (eve, _)) = (open_shop(), joined("ann"), invited("eve", :estimator))
    _ = place_order(ann, titled("Menu"))
    _ = worlds.secretly(owner: ann, outsiders: [copy eve], () => {
      withdrawn = place_order(ann)
      ann.send(reopening(ann, withdrawn))
      ann.post_call(Server.quotes.ask(program))
    })

    try_to_edit_a_binding([eve])
  })
}

test "a customer learns nothing of a press beyond the prices that it wins" with scenarios {
  set_time_limit(5m)
  two_worlds.run(play, worlds => {
    (admin, bo) = (signed_in("admin"), joined("bo"))
    _ = worlds.secretly_either(
      owner: admin,
      outsiders: [copy bo, anonymous()],
      () => add_winner_and_loser(admin, "Indigo", 30),
      () => add_winner_and_loser(admin, "Xeikon", 40),
    )
    _ = place_order(bo)
    follow_invitations([bo, anonymous()])
    try_to_edit_a_binding([bo, anonymous()])
    _ = bo.send(Server.quotes.preview(program.request))
  })
}

test "a customer learns nothing of a binding's costs beyond the prices that they make"
    with scenarios {
  set_time_limit(5m)
  two_worlds.run(play, worlds => {
    (admin, bo) = (signed_in("admin"), joined("bo"))

    // This press prints 100,000 copies of every job, so both sets of costs come to $21,000.
    rates = Rates { ..digital.rates, batch_size: 100_000 }
    _ = admin.send(Server.presses.add(presses.Press { ..digital, rates }))
    _ = worlds.secretly_either(
      owner: admin,
      outsiders: [copy bo, anonymous()],
      () => add_wire(admin, 1_000, 0.2),
      () => add_wire(admin, 0, 0.21),
    )
    _ = place_order(bo)
    follow_invitations([bo, anonymous()])
    try_to_edit_a_binding([bo, anonymous()])
    bound = catalog(bo.send(Server.bindings.offered())[0].id)
    _ = bo.send(Server.quotes.preview(bound.request))
    _ = bo.send(Server.quotes.one(place_order(bo, bound)))
  })
}

fn add_wire(admin: TestClient, setup_cost: SetupCost, copy_cost: CopyCost) -> Reply {
  terms = Terms { ..saddle.terms, setup_cost, copy_cost }
  admin.post_call(Server.bindings.add(bindings.Binding { name: "Wire", terms }))
}

// two_worlds can't make up a binding's sizes, so this has each outsider send real ones.
fn try_to_edit_a_binding(outsiders: [TestClient]) {
  id = signed_in("admin").send(Server.bindings.add(saddle))
  for outsider in outsiders {
    _ = outsider.post_call(Server.bindings.update(id, Edit.of(saddle, saddle)))
  }
}

// two_worlds can't make up a mailed link, so this has each outsider use a real one.
fn follow_invitations(outsiders: [TestClient]) {
  admin = signed_in("admin")
  for i, outsider in outsiders {
    (name, since) = ("guest{i}", checkpoint())
    admin.send(Server.people.invite(name, "{name}@example.com", :customer))
    outsider.send(Server.reset.set_password(mailed_code(name, since), "a-password"))
  }
}

fn add_winner_and_loser(admin: TestClient, winners_name: Str, losers_setup: SetupCost) -> Reply {
  loser = presses.Press {
    name: "Spare",
    rates: Rates { ..digital.rates, setup_cost: losers_setup },
  }

  _ = admin.send(Server.presses.add(loser))
  admin.post_call(Server.presses.add(presses.Press { ..digital, name: winners_name }))
}

// List what a lower role may use after `except`, so that a route that's added later is refused too.
const only_for_admins = """
  /_calls/people/* except /_calls/people/list /_calls/people/invite /_calls/people/withdraw
  /_calls/people/set_disabled
  """

// Everyone sees a binding's name, so the two users share one.
fn play_with_a_binding(scene: fn()) {
  play(() => {
    _ = signed_in("admin").send(Server.bindings.add(saddle))
    scene()
  })
}

// This is called for each of two users, on one server. If the test can't make an export work, it
// prints a line to add here, and a release waits for that.
fn set_up_users(name: Str) -> Customer {
  (user, signed_out, admin) = (joined(name), joined("old-{name}"), signed_in("admin"))
  expect signed_out.post("/_calls/sign_out", "").status() == 204
  ((clerk, _), (leaver, leaver_id)) =
    (invited("clerk-{name}", :estimator), invited("left-{name}", :estimator))
  _ = admin.send(Server.presses.add(presses.Press { ..digital, name: "Press {name}" }))
  _ = place_order(user, titled("{name}'s program"))

  // The test may have edited the binding since the other user was set up.
  shown = copy admin.send(Server.bindings.offered())[0]
  _ = admin.send(Server.presses.compare(Booklet { pages: shown.sizes.most, copies: 25 }, shown.id))
  Customer {
    people: [user],
    staff: [copy admin, copy clerk],  // They may see every user's data.
    staff_only: [
      "/_calls/order_list/*",
      "/_calls/orders/*",
      "/_calls/people/*",
      "/_calls/presses/*",
      "/_calls/bindings/* except /_calls/bindings/offered",
    ],
    refused: [(signed_out, "/_calls/account/my_name"), (clerk, only_for_admins)],
    leavers: [(leaver, admin.new_call(Server.people.set_disabled(leaver_id, true)))],
  }
}
