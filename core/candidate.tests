import ./samples { held }

fn verdict(symbols: Str, has_check_digit: Bool) -> Text {
  "{identify(held(symbols), has_check_digit)}"
}

test verdict {
  "--------", true    => "missing (--------)"
  "-------?", true    => "too close (-------?)"
  "?4-29158", true    => "too close (?4-29158)"
  "-4729158", true    => "incomplete (-4729158)"
  "0472915-", false   => "incomplete (0472915-)"
  "04729159", true    => "failed check (04729159)"
  "04729159", false   => "04729159"
  "04729158", true    => "04729158"
  "79927398713", true => "79927398713"
  "00", true          => "00"
  "7", false          => "7"
  "-", false          => "missing (-)"
}

test "just one check digit passes, and then any one wrong digit fails" (body: List<Digit>) {
  endings = List.filled_by(10, last => (body + [Digit(last)]).map(digit => Answer.marked(digit)))
  [digits] = endings.filter(ending => passes_check(ending)) else panic("just one should pass")
  for at, digit in digits {
    var changed = copy digits
    for other in 0..10 {
      changed[at] = :marked(other)
      expect passes_check(changed) == (changed[at] == digit)
    }
  }
}
