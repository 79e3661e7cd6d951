// A detail or a figure, with an arrow from what it was to what it becomes.

// Each part is laid out by itself, so that typed text in one can't reverse or reorder the others.
pub view Change(name: Str, from: Str, to: Str) {
  <p class="change">
    <span class="muted">"{name}: "</span>
    if from == to {
      <span>"stays at {to}"</span>
    } else {
      <span>{from}</span>
      <span class="new"><span>" → "</span><strong>{to}</strong></span>
    }
  </p>
}
