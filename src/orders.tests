import tasks
import server/scenarios
import ./shop { admin, given_design, hire, order, reorder, with_server }

with scenarios

test "only managers enter and close orders, and everyone can see them" {
  with_server(() => {
    (ann, design) = (hire("ann"), given_design("Fun Run"))
    id = order("Harriers", design).int_at("id")
    expect ann.post("/orders", `{"customer":"Harriers","design_id":1}`).status() == 403
    expect ann.post("/orders/{id}/fulfill", "").status() == 403
    expect ann.post("/orders/{id}/cancel", "").status() == 403

    seen = ann.get("/orders/{id}")
    expect seen.text_at("customer") == "Harriers" and seen.text_at("status") == "pending"
    expect ann.get("/orders").int_at("items.size") == 1
  })
}

test "an order is a reorder if the manager says so, or its design has been ordered before" {
  with_server(() => {
    (run, chess) = (given_design("Fun Run"), given_design("Chess Club"))
    expect order("Harriers", run).json_at("is_reorder") == "false"
    expect order("Striders", run).json_at("is_reorder") == "true"
    expect reorder("Knights", chess).json_at("is_reorder") == "true"
    expect admin().get("/orders?design_id={run}").int_at("items.size") == 2
  })
}

test "of two orders that are entered at once, one is the reorder" {
  with_server(() => {
    design = given_design("Fun Run")
    replies = simulate(only: [], () => tasks.map_index(2, _ => order("Harriers", design)))
    expect replies.map(reply => reply.json_at("is_reorder")).sorted() == ["false", "true"]
  })
}

test "an order is closed once" {
  with_server(() => {
    design = given_design("Fun Run")
    for _ in 0..3 { _ = order("Harriers", design) }
    expect admin().post("/orders/1/fulfill", "").text_at("status") == "fulfilled"
    expect admin().post("/orders/2/cancel", "").text_at("status") == "canceled"
    expect admin().post("/orders/1/cancel", "").text_at("code") == "order_closed"
    expect admin().post("/orders/2/fulfill", "").text_at("code") == "order_closed"
    expect admin().post("/orders/4/fulfill", "").status() == 404

    pending = admin().get("/orders?status=pending")
    expect pending.int_at("items.size") == 1 and pending.int_at("items.0.id") == 3
  })
}

test "an order needs a customer and a design that exists" {
  with_server(() => {
    design = given_design("Fun Run")
    expect order("", design).text_at("field") == "customer"
    expect order("Harriers", design + 1).text_at("field") == "design_id"
    expect order("Harr\u{0}iers", design).status() == 400
  })
}
