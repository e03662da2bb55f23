import server/scenarios { checkpoint, last_as_reply, wait }
import ./accepting { accept_lowest }
import ./account { joined }
import ./main { play }
import ./orders { Verdict, answering }
import ./sample_shop { open_shop }

test "a customer gets one mail with the shop's answer" with scenarios {
  play(() => {
    (verdict, verb) = each((Verdict.confirm, "confirmed"), (Verdict.decline, "declined"))
    (estimator, ann) = (open_shop(), joined("ann"))
    (id, since) = (accept_lowest(ann), checkpoint())
    estimator.send(answering(estimator, id, verdict))
    wait(1m)
    sent = since.outgoing_calls("MAIL ann@example.com")
    expect sent.size == 1
    expect last_as_reply(sent).contains("The shop has {verb} your booklet.")
    expect last_as_reply(sent).contains("https://app.example/quotes/{id}")
  })
}
