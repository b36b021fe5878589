import server/access_test { Customer }
import server/scenarios { TestClient, anonymous }
import server/two_worlds
import ./account { household, invited, joined, signed_in }
import ./food { Product }
import ./helpers { ordering, ordering_on_paper, reducing, rice, selling, stock, water }
import ./main { play }
import ./people
import ./pickup
import ./requests

// This fails if a user can see or change what's another's, or use what's only for staff. It finds
// each export by itself. Whatever the app is meant to share is listed here.
test "each route keeps users apart" with scenarios {
  set_time_limit(5m)
  access_test.run(play, set_up_users, [
    :shared("/_calls/account/join"),
    :shared("/_calls/reset/*"),
    :shared_reply("/_calls/sale/current"),

    // The foods are everyone's, as in the sale. A test below hides whose requests there are.
    :shared_input("POST /_calls/requests/ask", "kind_id"),
    :shared_reply("/_calls/requests/mine"),
  ])
}

// The test above lets a `:shared` route send anything. This one plays a scene twice, changing only
// a secret, and fails if any route then sends an outsider something different.
test "only a storekeeper can tell what a member's email address is" with scenarios {
  set_time_limit(5m)
  two_worlds.run(play, worlds => {
    (admin, (bo, _)) = (signed_in("admin"), invited("bo"))
    _ = worlds.secretly_either(
      owner: admin,
      outsiders: [bo, anonymous()],
      () => admin.post_call(Server.people.invite("Ann", "ann@example.com", :household)),
      () => admin.post_call(Server.people.invite("Ann", "amy@example.com", :household)),
    )
    try_changing_the_notice(bo)
  })
}

// How much has been ordered is no secret, since it shows in what's left.
test "a household can't tell who else has ordered" with scenarios {
  set_time_limit(5m)
  two_worlds.run(play, worlds => {
    (admin, ann, bo, cy) = (signed_in("admin"), household("ann"), household("bo"), household("cy"))
    kind_id = stock(admin, rice, 10, [(12, 30)])
    _ = worlds.secretly_either(
      owner: admin,
      outsiders: [bo, anonymous()],
      () => ann.post_call(ordering(kind_id, 3)),
      () => cy.post_call(ordering(kind_id, 3)),
    )
    _ = bo.send(ordering(kind_id, 2))
    try_changing_the_notice(bo)
    try_asking(bo, kind_id)
    try_the_counter(bo, kind_id)
  })
}

test "a household can't tell who else has asked for more, or whether anyone has" with scenarios {
  set_time_limit(5m)
  two_worlds.run(play, worlds => {
    (admin, ann, bo) = (signed_in("admin"), household("ann"), household("bo"))
    kind_id = stock(admin, rice, 10, [(12, 30)])
    _ = bo.send(ordering(kind_id, 12))
    _ = worlds.secretly_either(
      owner: ann,
      outsiders: [bo, anonymous()],
      () => ann.post_call(Server.requests.ask(kind_id)),
      () => ann.post_call(Server.requests.withdraw(kind_id)),
    )
    try_changing_the_notice(bo)
    try_asking(bo, kind_id)
    try_the_counter(bo, kind_id)
  })
}

test "a household can't tell whose order was taken on paper" with scenarios {
  set_time_limit(5m)
  two_worlds.run(play, worlds => {
    (admin, bo) = (signed_in("admin"), household("bo"))
    kind_id = stock(admin, rice, 10, [(12, 30)])
    _ = worlds.secretly_either(
      owner: admin,
      outsiders: [bo, anonymous()],
      () => admin.post_call(ordering_on_paper(kind_id, 3)),
      () => admin.post_call(ordering_on_paper(kind_id, 3, neighbor: "Sato")),
    )
    _ = bo.send(ordering(kind_id, 2))
    try_changing_the_notice(bo)
    try_asking(bo, kind_id)
    try_the_counter(bo, kind_id)
  })
}

test "a household can't tell which storekeeper reduced its order" with scenarios {
  set_time_limit(5m)
  two_worlds.run(play, worlds => {
    (admin, (clerk, _), bo) = (signed_in("admin"), invited("clerk", :storekeeper), household("bo"))
    kind_id = stock(admin, rice, 10, [(12, 30)])
    slip = bo.send(ordering(kind_id, 3))
    _ = worlds.secretly_either(
      owner: admin,
      outsiders: [bo, anonymous()],
      () => admin.post_call(reducing(slip, 2)),
      () => clerk.post_call(reducing(slip, 2)),
    )
    _ = bo.send(ordering(kind_id, 10))  // so that there's none left, and he can ask
    try_changing_the_notice(bo)
    try_asking(bo, kind_id)
    try_the_counter(bo, kind_id)
  })
}

// two_worlds can't make up this call's arguments by itself.
fn try_changing_the_notice(outsider: TestClient) {
  for client in [copy outsider, anonymous()] {
    expect client.send(Server.pickup.set_notice(calls.Edit.of("", "Never"))) fails _
  }
}

// Nor this one's.
fn try_asking(outsider: TestClient, kind_id: Str) {
  for client in [copy outsider, anonymous()] { _ = client.post_call(Server.requests.ask(kind_id)) }
}

// Nor these two's.
fn try_the_counter(outsider: TestClient, kind_id: Str) {
  for client in [copy outsider, anonymous()] {
    expect client.send(selling(kind_id, 1)) fails _
    expect client.send(ordering_on_paper(kind_id, 1)) fails _
  }
}

// List what a lower role may use after `except`, so that a route that's added later is refused too.
const only_for_admins = """
  /_calls/people/* except /_calls/people/list /_calls/people/invite /_calls/people/withdraw
  /_calls/people/set_disabled /_calls/people/let_in
  """

const closed_to_newcomers =
  "/_calls/* except /_calls/account/* /_calls/reset/* /_calls/session /_calls/sign_out"

// This is called for each of two users, on one server. If the test can't make an export work, it
// prints a line to add here, and a release waits for that.
fn set_up_users(name: Str) -> Customer {
  ((user, _), signed_out, admin) = (invited(name), joined("old-{name}"), signed_in("admin"))
  expect signed_out.post("/_calls/sign_out", "").status() == 204
  ((clerk, _), (leaver, leaver_id)) =
    (invited("clerk-{name}", :storekeeper), invited("left-{name}", :storekeeper))
  newcomer = joined("new-{name}")
  product = Product { ..rice, name: "Rice for {name}" }
  kind_id = stock(admin, product, 2, [(6, 30)])
  slip = user.send(ordering(kind_id, 4, product: product))
  user.send(reducing(slip, 3))
  sold_out = Product { ..water, name: "Water for {name}" }
  sold_out_id = stock(admin, sold_out, 0, [(1, 30)])
  _ = admin.send(ordering(sold_out_id, 1, product: sold_out))
  user.send(Server.requests.ask(sold_out_id))
  Customer {
    people: [user],
    staff: [copy admin, copy clerk],  // They may see every user's data.
    staff_only: [
      "/_calls/people/*", "/_calls/counter/*", "/_calls/history/*", "/_calls/kinds/*",
      "/_calls/lots/*", "/_calls/pickup/set_notice",
    ],
    refused: [
      (newcomer, closed_to_newcomers),
      (signed_out, "/_calls/account/me"),
      (clerk, only_for_admins),
    ],
    leavers: [(leaver, admin.new_call(Server.people.set_disabled(leaver_id, true)))],
  }
}
