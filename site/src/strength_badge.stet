import ../../share/strength { Strength }

// A hint's strength, as its name and one to three filled dots.
pub view StrengthBadge(strength: Strength) {
  <span class="badge strength-{strength.name}">
    <span class="dots" aria-hidden="true">
      for dot in Strength.all { <i class.filled={Int(dot) <= Int(strength)}></i> }
    </span>
    {strength.label}
  </span>
}
