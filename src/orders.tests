// These scenes call the server directly, as anyone could.
import tasks
import server/scenarios
import ./accepting
import ./account { joined }
import ./call_helpers { answering, choices, place_order, quote_of, reopening, send_accept }
import ./main { play }
import ./people { invited }
import ./quotes
import ./sample_shop { open_shop, program, set_offset_setup }

with scenarios

test "a customer can't see how their order is costed, or confirm it" {
  play(() => {
    (estimator, ann) = (open_shop(), joined("ann"))
    id = place_order(ann)
    expect ann.send(Server.orders.one(id)) fails e and e.kind is :forbidden
    expect ann.send(Server.presses.compare(program.request.booklet, none)) fails e
      and e.kind is :forbidden
    expect ann.send(answering(estimator, id, :confirm)) fails e and e.kind is :forbidden
  })
}

test "an order can't be declined for a reason that shows as nothing" {
  play(() => {
    (estimator, ann) = (open_shop(), joined("ann"))
    review = estimator.send(Server.orders.one(place_order(ann))).review
    for reason in ["", " \n", "\u{85}", "\u{A0}", "\u{FEFF}", "\u{200B}", " \u{2060} "] {
      expect estimator.send(Server.orders.answer(Seen.of(review), :decline, reason)) fails e
        and e.message == "Tell the customer why you're declining."
    }
  })
}

test "a confirmed order can't be withdrawn, deleted or declined" {
  play(() => {
    (estimator, ann) = (open_shop(), joined("ann"))
    id = place_order(ann)
    estimator.send(answering(estimator, id, :confirm))
    expect ann.send(reopening(ann, id)) fails e and e.message.contains("can't be withdrawn")
    expect ann.send(Server.quotes.delete(Seen.of(quote_of(ann, id)))) fails e
      and e.message == "This quote has already been confirmed."
    expect estimator.send(answering(estimator, id, :decline)) fails e
      and e.message == "This order has already been confirmed."
  })
}

test "an old screen can't confirm an order that was withdrawn, or swapped for another version" {
  play(() => {
    (estimator, ann) = (open_shop(), joined("ann"))
    id = place_order(ann)
    confirming = answering(estimator, id, :confirm)
    ann.send(reopening(ann, id))
    expect estimator.send(Server.orders.one(id)) fails e and e.kind is :not_found
    expect estimator.send(confirming) fails e and e.message.contains("may have withdrawn it")
    send_accept(ann, choices(ann, id)[1])
    expect estimator.send(confirming) fails e and e.code == "changed_elsewhere"
  })
}

test "after the rates change, an estimator has to look again, and confirms the accepted price" {
  play(() => {
    (estimator, ann) = (open_shop(), joined("ann"))
    id = place_order(ann)
    confirming = answering(estimator, id, :confirm)
    set_offset_setup(estimator, 210)
    expect estimator.send(confirming) fails e and e.code == "changed_elsewhere"
    estimator.send(answering(estimator, id, :confirm))
    expect quote_of(ann, id).stage is :confirmed(acceptance, _) and acceptance.offer.price == 320
  })
}

test "if an order is confirmed, declined and withdrawn at once, just one of those happens" {
  play(() => {
    people = [open_shop(), invited("eve", :estimator).0, joined("ann")]
    id = place_order(people[2])
    moves = [
      answering(people[0], id, :confirm),
      answering(people[1], id, :decline),
      reopening(people[2], id),
    ]
    simulate(only: [], () => {
      replies = tasks.map_index(3, i => people[i].post_call(moves[i]))
      expect replies.count(reply => reply.status() == 200) == 1
      winner = replies.find_where(reply => reply.status() == 200) else never
      expect quote_of(people[2], id).stage.status().name
        == ["confirmed", "declined", "open"][winner]
    })
  })
}

test "an acceptance and its press are saved together, even if the server crashes" {
  play(() => {
    (estimator, ann) = (open_shop(), joined("ann"))
    id = ann.send(Server.quotes.ask(program))
    call = Server.accepting.accept(Seen.of(choices(ann, id)[0]))
    same_call = ann.with_header("idempotency-key", "k1")
    _ = simulate(() => same_call.post_call(call))
    same_call.send(call)
    order = estimator.send(Server.orders.one(id))
    expect order.review.quote.revision == 2 and order.job.press.name == "Offset"
  })
}
