// Requests and their answers, drawn the same way for the solver and the setter.
import widgets/relative_time { RelativeTime }
import ../../src/request { ShownExchange, ShownRequest }
import ./strength_badge { StrengthBadge }

pub view History(exchanges: [ShownExchange], solver: Str, setter: Str) {
  for i, exchange in exchanges key i {
    <div class="exchange">
      <Question asked={exchange.request} solver={solver}/>
      <div class="bubble answer">
        <p class="row said-by">
          <span>
            if exchange.strength is none { "{setter} replied " } else { "{setter} sent a hint " }
            <RelativeTime at={exchange.answered_at} is_past/>
          </span>
          if exchange.strength is some(strength) { <StrengthBadge strength={strength}/> }
        </p>
        <p class="written statement">{exchange.text}</p>
      </div>
    </div>
  }
}

pub view Question(asked: ShownRequest, solver: Str) {
  <div class="bubble question">
    <p class="said-by">"{solver} asked " <RelativeTime at={asked.asked_at} is_past/></p>
    <p class="written">{asked.description}</p>
  </div>
}
