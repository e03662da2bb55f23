// Anyone can join, so one account mustn't be able to fill the server.
import calls { Edit, Seen }
import tasks
import server/scenarios { TestClient }
import ./account { joined }
import ./call_helpers { answering, place_order, quote_of, reopening }
import ./main { play }
import ./people { invited }
import ./quotes
import ./sample_shop { open_shop, program }

with scenarios

fn ask_often(user: TestClient, times: Int) {
  for _ in 0..times { _ = user.send(Server.quotes.ask(program)) }
}

fn is_full(customer: TestClient) -> Bool {
  customer.post_call(Server.quotes.ask(program)).contains("Delete one to make room.")
}

test "a customer can't save quotes without end, and doesn't use up anyone else's room" {
  set_time_limit(2m)
  play(() => {
    (ann, bo) = (joined("ann"), joined("bo"))
    ask_often(ann, 500)
    expect ann.send(Server.quotes.ask(program)) fails e and e.message.contains("Delete one")
    expect ann.send(Server.quotes.mine()).size == 500
    ask_often(bo, 1)
  })
}

test "accepting or declining a quote makes no room, but confirming or deleting one does" {
  set_time_limit(2m)
  play(() => {
    (estimator, ann) = (open_shop(), joined("ann"))
    (first, second) = (place_order(ann), place_order(ann))
    estimator.send(answering(estimator, first, :decline))
    ask_often(ann, 498)
    expect is_full(ann)

    estimator.send(answering(estimator, second, :confirm))
    ask_often(ann, 1)
    expect is_full(ann)

    ann.send(reopening(ann, first))
    ann.send(Server.quotes.delete(Seen.of(quote_of(ann, first))))
    replies = tasks.map_index(4, _ => ann.post_call(Server.quotes.ask(program)))
    expect replies.map(reply => reply.status()).sorted() == [200, 400, 400, 400]
  })
}

test "an estimator can keep any number of quotes, as for customers at the counter" {
  set_time_limit(2m)
  play(() => ask_often(invited("eve", :estimator).0, 501))
}

// The server keeps each save's reply for a day, in case the page has to ask for it again.
test "an account can't have replies kept without end" {
  set_time_limit(2m)
  play(() => {
    (ann, bo) = (joined("ann"), joined("bo"))
    saving = Server.quotes.update(ann.send(Server.quotes.ask(program)), Edit.of(program, program))
    statuses = List.filled_by(2_000, _ => ann.post_call(saving).status())
    expect statuses.count(status => status == 200) == 1_999 and statuses.last() == 429
    ask_often(bo, 1)
  })
}
