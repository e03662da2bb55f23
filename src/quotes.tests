// These scenes call the server directly, as anyone could.
import server/scenarios { anonymous, kill, start }
import ./account { joined }
import ./call_helpers { listed_price, quote_of }
import ./main { play }
import ./sample_shop { open_shop, program, set_offset_setup, titled }

with scenarios

test "an open quote has no price until there's a press, and then follows the rates" {
  play(() => {
    ann = joined("ann")
    _ = ann.send(Server.quotes.ask(program))
    expect listed_price(ann) is none
    estimator = open_shop()
    expect listed_price(ann) == 470
    set_offset_setup(estimator, 210)
    expect listed_price(ann) == 480
  })
}

test "nobody else can see, change or delete an open quote" {
  play(() => {
    (estimator, ann) = (open_shop(), joined("ann"))
    id = ann.send(Server.quotes.ask(program))
    renaming = Server.quotes.update(id, Edit.of(program, titled("Mine")))
    deleting = Server.quotes.delete(Seen.of(quote_of(ann, id)))
    for other in [joined("bo"), estimator] {
      expect other.send(Server.quotes.mine()).is_empty()
      expect other.send(Server.quotes.one(id)) fails e and e.kind is :not_found
      expect other.send(renaming) fails e and e.kind is :not_found
      expect other.send(deleting) fails e and e.kind is :not_found
    }

    expect anonymous().send(Server.quotes.preview(program.request)) fails e
      and e.kind is :signed_out
  })
}

test "an old screen can't overwrite or delete a quote that has changed" {
  play(() => {
    ann = joined("ann")
    id = ann.send(Server.quotes.ask(program))
    deleting = Server.quotes.delete(Seen.of(quote_of(ann, id)))
    _ = ann.send(Server.quotes.update(id, Edit.of(program, titled("Menu"))))
    noting = Server.quotes.update(id, Edit.of(program, Details { ..program, note: "Gloss." }))
    expect ann.send(noting) fails e and e.code == "changed_elsewhere"
    expect ann.send(deleting) fails e and e.code == "changed_elsewhere"
  })
}

test "a quote is saved once, even if it's sent again after the server is killed" {
  play(() => {
    ann = joined("ann")
    same_call = ann.with_header("idempotency-key", "k1")
    id = same_call.send(Server.quotes.ask(program))
    kill()
    start([])
    expect same_call.send(Server.quotes.ask(program)) == id
    expect ann.send(Server.quotes.mine()).size == 1
  })
}
