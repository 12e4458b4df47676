import ../money { signed }

// A gain or a loss, in its color.
pub view Result(amount: Int) {
  <span class.gain={amount > 0} class.loss={amount < 0}>{signed(amount)}</span>
}
