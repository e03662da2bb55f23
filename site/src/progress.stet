// What has happened to a quote since it was asked for. Its customer and the estimators share this.
import locale
import ../../share/quote { Answer, ShownQuote }
import ./words { dollars }

pub view Progress(shown: ShownQuote) {
  live request = shown.details.request

  <ol class="progress">
    <Step title="Asked" at={shown.asked_at} remark={shown.details.note}>
      "{words.size(@request.booklet)}, allowing {words.range(@request)}"
    </Step>
    if shown.stage.acceptance() is some(acceptance) {
      <Step title="Accepted" at={acceptance.at}>
        "{words.size(acceptance.offer.booklet)} for {dollars(acceptance.offer.price)}"
      </Step>
    }
    match shown.stage {
      :confirmed(_, answer) => <AnswerStep title="Confirmed" answer={answer} class="confirmed"/>
      :declined(_, answer) => <AnswerStep title="Declined" answer={answer} class="declined"/>
      else => <li class="to-come"><strong>"Waiting for the shop to confirm"</strong></li>
    }
  </ol>
}

view AnswerStep(title: Str, answer: Answer, ...Step) {
  <Step title={title} at={answer.at} remark={answer.message} ...>"By {answer.estimator_name}"</Step>
}

view Step(title: Str, at: Moment, remark: Str = "", children: view(), ...li) {
  <li ...>
    <div class="row">
      <strong>{title}</strong><small class="muted">{locale.date_time(at)}</small>
    </div>
    <p>children()</p>
    if not remark.is_blank() { <blockquote>{remark}</blockquote> }
  </li>
}
