import calls { Seen }
import server/scenarios { Checkpoint, checkpoint, last_as_reply, set_peer, wait }
import ./account { joined }
import ./call_helpers { answering, choices, place_order, quote_of, reopening, send_accept }
import ./main { play }
import ./orders { Verdict }
import ./quotes
import ./sample_shop { open_shop }

test "a customer gets one mail with the shop's answer" with scenarios {
  play(() => {
    (verdict, verb) = each((Verdict.confirm, "confirmed"), (Verdict.decline, "declined"))
    (estimator, ann) = (open_shop(), joined("ann"))
    (id, since) = (place_order(ann), checkpoint())
    estimator.send(answering(estimator, id, verdict))
    wait(1m)
    sent = since.outgoing_calls("MAIL ann@example.com")
    expect sent.size == 1
    expect last_as_reply(sent).contains("The shop has {verb} your booklet.")
    expect last_as_reply(sent).contains("https://app.example/quotes/{id}")
  })
}

// What each mail to Ann says that the shop did, in the order that the relay got them.
fn verbs_mailed(since: Checkpoint) -> List<Text> {
  since.outgoing_calls("MAIL ann@example.com").map(sent => Text(sent.body.words().list()[3]))
}

test "a decline whose mail was held up isn't mailed after the order is confirmed" with scenarios {
  play(() => {
    (estimator, ann) = (open_shop(), joined("ann"))
    id = place_order(ann)
    set_peer("smtp", :status(451))
    estimator.send(answering(estimator, id, :decline))
    wait(20s)
    set_peer("smtp", :ok)

    since = checkpoint()
    ann.send(reopening(ann, id))
    send_accept(ann, choices(ann, id)[1])
    estimator.send(answering(estimator, id, :confirm))
    wait(1h)
    expect verbs_mailed(since) == ["confirmed"]
  })
}

type Move = decline | reopen | accept | confirm | delete

test "whatever happens to a quote while the relay is out, its mail says how it stands now"
    with scenarios {
  play(() => {
    life: List<Move> = each(
      [:decline, :reopen, :accept, :confirm],
      [:decline, :reopen, :accept, :decline, :reopen, :delete],
    )
    moves = life[..min(life.size, each(1..=6))]
    (estimator, ann, bo) = (open_shop(), joined("ann"), joined("bo"))
    (earlier, id, later) = (place_order(bo), place_order(ann), place_order(bo))
    for other in [earlier, later] { estimator.send(answering(estimator, other, :decline)) }
    set_peer("smtp", each(:down, :status(451), :stall))
    for move in moves {
      match move {
        :decline => estimator.send(answering(estimator, id, :decline))
        :reopen => ann.send(reopening(ann, id))
        :accept => send_accept(ann, choices(ann, id)[1])
        :confirm => estimator.send(answering(estimator, id, :confirm))
        :delete => ann.send(Server.quotes.delete(Seen.of(quote_of(ann, id))))
      }

      wait(20s)
    }

    set_peer("smtp", :ok)
    since = checkpoint()
    wait(1h)
    said = Set.of(verbs_mailed(since)).keys()
    match moves.last() {
      some(:decline) => expect said == ["declined"]
      some(:confirm) => expect said == ["confirmed"]
      else => expect said.is_empty()
    }
  })
}
