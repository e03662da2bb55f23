// Anyone can join, so one account mustn't be able to fill the server.
import calls { Edit }
import server/scenarios { TestClient }
import ./account { joined }
import ./main { play }
import ./quotes
import ./sample_shop { program }

with scenarios

fn ask_often(user: TestClient, times: Int) {
  for _ in 0..times { _ = user.send(Server.quotes.ask(program)) }
}

test "a customer can't save quotes without end, and doesn't use up anyone else's room" {
  set_time_limit(2m)
  play(() => {
    (ann, bo) = (joined("ann"), joined("bo"))
    ask_often(ann, 500)
    expect ann.send(Server.quotes.ask(program)) fails e and e.message.contains("Delete one")
    expect ann.send(Server.quotes.mine()).size == 500
    ask_often(bo, 1)
  })
}

// The server keeps each save's reply for a day, in case the page has to ask for it again.
test "an account can't have replies kept without end" {
  set_time_limit(2m)
  play(() => {
    (ann, bo) = (joined("ann"), joined("bo"))
    saving = Server.quotes.update(ann.send(Server.quotes.ask(program)), Edit.of(program, program))
    statuses = List.filled_by(2_000, _ => ann.post_call(saving).status())
    expect statuses.count(status => status == 200) == 1_999 and statuses.last() == 429
    ask_often(bo, 1)
  })
}
