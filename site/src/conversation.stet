// Requests and their answers, drawn the same way for the solver and the desk.
import ../../src/request { ShownExchange, ShownRequest }
import ./past_time { PastTime }
import ./strength_badge { StrengthBadge }

// Its children go above the answer's words.
pub view Answered(exchange: ShownExchange, solver: Str, children: view() = view() {}) {
  <div class="exchange">
    <Question asked={exchange.request} solver={solver}/>
    <div class="bubble answer">
      <p class="row said-by">
        <span>
          "{exchange.answerer} "
          if exchange.strength is none { "replied " } else { "sent a hint " }
          <PastTime at={exchange.answered_at}/>
        </span>
        if exchange.strength is some(strength) { <StrengthBadge strength={strength}/> }
      </p>
      children()
      <p class="written statement">{exchange.text}</p>
    </div>
  </div>
}

pub view Question(asked: ShownRequest, solver: Str) {
  <div class="bubble question">
    <p class="said-by">"{solver} asked " <PastTime at={asked.asked_at}/></p>
    <p class="written">{asked.description}</p>
  </div>
}
