import ./money { dollars }

// Draws a sum that may be a loss. In plain text, a line can end between the "−" and the "$".
pub view Amount(cents: Int) {
  <span class="amount" style.white-space="nowrap">{dollars(cents)}</span>
}
