// A hint that hasn't been sent yet, with its strength and the insight that it's for.
import ../../src/worded_hint { WordedHint }
import ./strength_badge { StrengthBadge }

pub view HintPreview(hint: WordedHint) {
  <p class="row muted">
    <StrengthBadge strength={hint.strength}/><span>"toward “{hint.title}”"</span>
  </p>
  <p class="statement written">{hint.text}</p>
}
